// A problem setter's register of tests, scoring groups and sample solutions.
import icons { Icon }
import site
import widgets/tooltips
import ./store
import ./workspace { Workspace }

const config = site.Config { base: "./" }

view Page() {
  <div class="app">
    <header class="top-bar">
      <span class="brand"><Icon name={icons.flask_conical}/>"Test Case Bank"</span>
    </header>
    <main class="workspace">
      if store.problem is some(problem) {
        <Workspace key={problem.id} problem={problem}/>
      }
    </main>
    <tooltips.Tooltips/>
  </div>
}
