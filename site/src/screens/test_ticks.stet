// The ticks on the Tests screen. The table's own don't outlast a search, so these are kept apart.
import icons { Icon }
import extra/data_table/selection
import widgets/dialog
import ../rules/ids { TestId }
import ../rules/problem { Problem }
import ../rules/test_case { TestCase }
import ../rules/wording { loss_warning }
import ../store

fn key_of(id: TestId) -> Text { "{Int(id)}" }

// `tests` are all that the problem has, whether or not they're shown.
pub helper ticks(tests: List<TestCase>) {
  var ticked = selection.empty<TestId>()
  live known = Set.of(tests.map(test => key_of(test.id)))
  pub live ids = Set.of(@ticked.picked.values().filter(id => @known.has(key_of(id))))

  // Otherwise Undo would bring a test back with its tick.
  task forget_deleted {
    restart on @known

    @ticked.keep_only(@known)
  }

  pub fn set(changed: [TestId], is_ticked: Bool) {
    @ticked.set(changed.map(id => (key_of(id), id)), is_ticked)
  }
}

// A box that ticks or unticks all of `ids`. It has a dash while only some of them are ticked.
pub view TickBox(ticks: ticks, ids: [TestId], label: Str, children: view()) {
  count = ids.count(id => ticks.ids.has(id))

  <label class="tick">
    <input
      type="checkbox"
      aria-label={label}
      disabled={ids.is_empty()}
      checked={0 < count == ids.size}
      indeterminate={0 < count < ids.size}
      on.change={ticks.set(ids, checked)}
    />
    children()
  </label>
}

fn tests_text(count: Int) -> Text { count.with_noun("test", "tests") }

// The button that deletes the ticked tests, and how many of them aren't `matching` the search.
pub view TickBar(problem: Problem, ticks: ticks, matching: [TestId]) {
  live hidden = ticks.ids.size - matching.count(id => ticks.ids.has(id))

  action delete_ticked() {
    skip if running

    lost = problem.losses(ticks.ids)
    if not lost.is_empty() {
      is_sure = await dialog.confirm(
        "Delete {tests_text(ticks.ids.size)}, and leave a mistake uncaught?",
        detail: loss_warning(problem, problem.tests.filter(test => ticks.ids.has(test.id)), lost),
        accept: "Delete anyway",
        decline: if ticks.ids.size == 1 { "Keep it" } else { "Keep them" },
        is_destructive: true,
      )
      if not is_sure { return }
    }

    // These are read after the question, since a test may have lost its tick meanwhile.
    ids = copy ticks.ids
    store.attempt_and_count(
      it => it.remove_tests(ids, lost),
      count => "Deleted {tests_text(count)}.",
    )
  }

  <div class="tick-bar">
    <p role="status">
      if @hidden > 0 {
        "{@hidden.with_noun("ticked test is", "ticked tests are")} hidden by the search."
      }
    </p>
    <button class="danger" on.click={delete_ticked()}>
      <Icon name={icons.trash_2}/>"Delete {tests_text(ticks.ids.size)}"
    </button>
  </div>
}
