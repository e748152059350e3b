// A problem setter's register of tests, scoring groups and sample solutions.
import site
import widgets/dialog
import widgets/shortcuts { Command }
import widgets/toasts
import widgets/tooltips
import ./editors/editors { OpenEditor }
import ./navigation
import ./problem_menu { Shelf }
import ./rules/problem { Problem }
import ./store { Direction }
import ./top_bar { TopBar }
import ./unread { UnreadAlerts }
import ./unsaved { UnsavedAlert }
import ./workspace { Workspace }

const config = site.Config { base: "./" }

// No handler passes on a warning about deleting a test unless the person has said yes to a
// question.
claim before Problem.remove_tests(_, _, warned) {
  warned.is_empty() or dialog.confirm returned true
}

// Nothing is removed from the browser's storage without a yes, and that includes an unreadable
// bank.
claim before Storage.set(_, _, value) { value is not none or dialog.confirm returned true }

const commands: List<Command<Direction>> = [
  Command { id: :back, label: "Undo", keys: "mod+z" },
  Command { id: :forward, label: "Redo", keys: "mod+shift+z" },
  Command { id: :forward, label: "Redo", keys: "mod+y" },
]

// An editor mustn't outlast its problem, or it would open again over the next one.
task close_stale_editor {
  restart on store.problem?.id

  navigation.close_editor()
}

view Page() {
  var listener = shortcuts.Listener()

  <div
    class="app"
    on.keydown={if @listener.press(event, commands) is some(direction) { store.travel(direction) }}
  >
    <TopBar/>
    <main class="workspace">
      <UnsavedAlert/>
      <UnreadAlerts unread={store.unread_banks}/>
      if store.problem is some(problem) {
        <Workspace key={problem.id} problem={problem}/>
      } else {
        <Shelf/>
      }
    </main>
    if navigation.editor is some(editor) { <OpenEditor problem={store.problem} editor={editor}/> }
    <dialog.ConfirmDialog/>
    <toasts.ToastList/>
    <tooltips.Tooltips/>
  </div>
}
