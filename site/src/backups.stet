// Saves a problem to a file, and opens one.
import browser
import router
import widgets/dialog
import widgets/toasts
import ./rules/problem { Problem }
import ./rules/problem_file
import ./store

pub fn download(problem: Problem) {
  Files.download(File([problem_file.write(problem)], "{problem.name}.json"))

  // No change can cause this, but the browser may have kept such a problem from an earlier version.
  if not problem.is_well_formed() {
    toasts.show(
      "This problem's names or ids are damaged, so its file won't open as it is.",
      kind: :error,
    )
  }
}

// The file's problem is added beside the others, so opening one never overwrites anything.
pub action open_file(file: File) {
  queue if running

  if problem_file.read_problem(await Files.read_text(file) else "") is some(problem) {
    store.add_problem(problem)
  } else {
    toasts.show("{Files.name(file)} isn't a problem that this page saved.", kind: :error)
  }
}

action discard_unread(text: Text) {
  skip if running

  if await dialog.confirm(
    "Discard the text that couldn't be read?",
    detail: "It may hold your earlier work, and Undo won't bring it back. The problems that you see now will stay.",
    accept: "Discard",
    decline: "Keep it",
    is_destructive: true,
  ) {
    store.discard_unread(text)
  }
}

// Says so if the browser's copy of the bank can't be relied on.
pub view StorageAlert() {
  task keep_unsaved_work {
    run while store.has_save_failed

    await router.ask_before_leaving("Leave, and lose the changes that couldn't be saved?")
  }

  if store.has_save_failed {
    <p class="alert danger unsaved" role="alert">
      "This browser couldn't save your last change. Save the problem to a file before you leave."
    </p>
  }
  for text in store.unread {
    <div class="alert danger unread" role="alert">
      <p>
        "What this browser had saved couldn't be read, so the page started again from the sample problem. "
        "The text ({text.size.with_noun("byte", "bytes")}) is kept until you discard it."
      </p>
      <button on.click={Files.download(File([text], "Unreadable bank.txt"))}>
        "Save the text to a file"
      </button>
      <button on.click={discard_unread(text)}>"Discard the text"</button>
    </div>
  }
}
