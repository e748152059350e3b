// The ticks on the Tests screen. The table's own don't outlast a search, so these are kept apart.
import icons { Icon }
import extra/data_table/selection
import ../rules/ids { TestId }
import ../rules/problem { Problem }
import ../rules/test_case { TestCase }
import ./deleting { delete_tests, tests_text }

fn key_of(id: TestId) -> Text { "{Int(id)}" }

// `tests` are all that the problem has, whether or not they're shown.
pub helper ticks(tests: List<TestCase>) {
  var ticked = selection.empty<TestId>()
  live known = Set.of(tests.map(test => key_of(test.id)))
  pub live ids = Set.of(@ticked.picked.values().filter(id => @known.has(key_of(id))))

  // Otherwise Undo would bring a test back with its tick.
  task forget_deleted {
    restart on @known

    @ticked.keep_only(@known)
  }

  pub fn set(changed: [TestId], is_ticked: Bool) {
    @ticked.set(changed.map(id => (key_of(id), id)), is_ticked)
  }
}

// A box that ticks or unticks all of `ids`. It has a dash while only some of them are ticked.
pub view TickBox(ticks: ticks, ids: [TestId], label: Str, children: view()) {
  count = ids.count(id => ticks.ids.has(id))

  <label class="tick">
    <input
      type="checkbox"
      aria-label={label}
      disabled={ids.is_empty()}
      checked={0 < count == ids.size}
      indeterminate={0 < count < ids.size}
      on.change={ticks.set(ids, checked)}
    />
    children()
  </label>
}

// The button that deletes the ticked tests, and how many of them aren't `matching` the search.
pub view TickBar(problem: Problem, ticks: ticks, matching: [TestId]) {
  live hidden = ticks.ids.size - matching.count(id => ticks.ids.has(id))

  action delete_ticked() {
    skip if running

    await delete_tests(problem, () => :ticked(ticks.ids))
  }

  <div class="tick-bar">
    <p role="status">
      if @hidden > 0 {
        "{@hidden.with_noun("ticked test is", "ticked tests are")} hidden by the search."
      }
    </p>
    <button class="danger" on.click={delete_ticked()}>
      <Icon name={icons.trash_2}/>"Delete {tests_text(ticks.ids.size)}"
    </button>
  </div>
}
