import icons { Icon }
import ./problem_menu { ProblemMenu }
import ./store

pub view TopBar() {
  <header class="top-bar">
    <span class="brand">
      <Icon name={icons.flask_conical}/><span class="wide-only">"Test Case Bank"</span>
    </span>
    <ProblemMenu/>
    <button
      class="ghost icon end"
      aria-label="Undo last change"
      data-tip="Undo"
      disabled={not store.can_undo}
      on.click={store.travel(:back)}
    >
      <Icon name={icons.undo_2}/>
    </button>
    <button
      class="ghost icon"
      aria-label="Redo"
      data-tip="Redo"
      disabled={not store.can_redo}
      on.click={store.travel(:forward)}
    >
      <Icon name={icons.redo_2}/>
    </button>
  </header>
}
