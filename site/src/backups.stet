// Saves a problem to a file, and opens one.
import browser
import widgets/toasts
import ./rules/problem { Problem }
import ./rules/problem_file
import ./store

pub fn download(problem: Problem) {
  Files.download(File([problem_file.write(problem)], "{problem.name}.json"))

  // No change can cause this, but the browser may have kept such a problem from an earlier version.
  if not problem.is_well_formed() {
    toasts.show(
      "This problem's names or ids are damaged, so its file won't open as it is.",
      kind: :error,
    )
  }
}

// The file's problem is added beside the others, so opening one never overwrites anything.
pub action open_file(file: File) {
  queue if running

  if problem_file.read_problem(await Files.read_text(file) else "") is some(problem) {
    store.add_problem(problem)
  } else {
    toasts.show("{Files.name(file)} isn't a problem that this page saved.", kind: :error)
  }
}
