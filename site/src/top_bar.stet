import icons { Icon }
import uploads { FileButton }
import ./backups
import ./problem_menu { ProblemMenu }
import ./store

pub view TopBar() {
  <header class="top-bar">
    <span class="brand">
      <Icon name={icons.flask_conical}/><span class="wide-only">"Test Case Bank"</span>
    </span>
    <ProblemMenu/>
    <button
      class="ghost icon end"
      aria-label="Undo last change"
      data-tip="Undo"
      disabled={not store.can_undo}
      on.click={store.travel(:back)}
    >
      <Icon name={icons.undo_2}/>
    </button>
    <button
      class="ghost icon"
      aria-label="Redo"
      data-tip="Redo"
      disabled={not store.can_redo}
      on.click={store.travel(:forward)}
    >
      <Icon name={icons.redo_2}/>
    </button>
    <FileButton
      class="ghost"
      aria-label="Open a file"
      accept=".json"
      on.files={for file in value { backups.open_file(file) }}
    >
      <Icon name={icons.folder_open}/><span class="wide-only">"Open a file"</span>
    </FileButton>
    if store.problem is some(problem) {
      <button class="ghost" aria-label="Save to a file" on.click={backups.download(problem)}>
        <Icon name={icons.download}/><span class="wide-only">"Save to a file"</span>
      </button>
    }
  </header>
}
