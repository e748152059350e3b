// Says so while the last change couldn't be saved, and has the browser ask before it's left behind.
import router
import ./store

pub view UnsavedAlert() {
  task keep_unsaved_work {
    run while store.has_save_failed

    await router.ask_before_leaving("Leave, and lose the changes that couldn't be saved?")
  }

  if store.has_save_failed {
    <p class="alert danger unsaved" role="alert">
      "This browser couldn't save your last change. Save the problem to a file before you leave."
    </p>
  }
}
