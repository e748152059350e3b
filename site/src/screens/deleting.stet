// Deletes tests for the Tests screen, and asks first if a mistake would go uncaught.
import widgets/dialog
import ../rules/problem { Deletion, Problem }
import ../rules/wording { loss_warning }
import ../store

pub fn tests_text(count: Int) -> Text { count.with_noun("test", "tests") }

fn question(deletion: Deletion) -> Text {
  match deletion {
    :one(_) => "Delete the only test that catches a mistake?"
    :ticked(ids) => "Delete {tests_text(ids.size)}, and leave a mistake uncaught?"
  }
}

fn news(deletion: Deletion, count: Int) -> Text {
  match deletion {
    :one(test) => "Deleted {test.name}."
    :ticked(_) => "Deleted {tests_text(count)}."
  }
}

// `chosen` is called again after the question, since a test may have lost its tick meanwhile.
pub fn delete_tests(problem: Problem, chosen: fn() -> Deletion) {
  asked = chosen()
  ids = asked.ids()
  losses = problem.losses(ids)
  if not losses.is_empty() {
    is_sure = await dialog.confirm(
      question(asked),
      detail: loss_warning(problem, problem.tests.filter(test => ids.has(test.id)), losses),
      accept: "Delete anyway",
      decline: if ids.size == 1 { "Keep it" } else { "Keep them" },
      is_destructive: true,
    )
    if not is_sure { return }
  }

  (deletion, warned) = (chosen(), losses.map(loss => loss.what))
  store.attempt_and_count(it => it.remove_tests(deletion, warned), count => news(deletion, count))
}
