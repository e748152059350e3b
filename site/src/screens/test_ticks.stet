// The ticks on the Tests screen. The table's own don't outlast a search, so these are kept apart.
import extra/data_table/selection
import ../rules/ids { TestId }
import ../rules/test_case { TestCase }

fn key_of(id: TestId) -> Text { "{Int(id)}" }

// `tests` are all that the problem has, whether or not they're shown.
pub helper ticks(tests: List<TestCase>) {
  var ticked = selection.empty<TestId>()
  live known = Set.of(tests.map(test => key_of(test.id)))
  pub live ids = Set.of(@ticked.picked.values().filter(id => @known.has(key_of(id))))

  // Otherwise Undo would bring a test back with its tick.
  task forget_deleted {
    restart on @known

    @ticked.keep_only(@known)
  }

  pub fn set(changed: [TestId], is_ticked: Bool) {
    @ticked.set(changed.map(id => (key_of(id), id)), is_ticked)
  }
}

// A box that ticks or unticks all of `ids`. It has a dash while only some of them are ticked.
pub view TickBox(ticks: ticks, ids: [TestId], label: Str, children: view()) {
  count = ids.count(id => ticks.ids.has(id))

  <label class="tick">
    <input
      type="checkbox"
      aria-label={label}
      disabled={ids.is_empty()}
      checked={0 < count == ids.size}
      indeterminate={0 < count < ids.size}
      on.change={ticks.set(ids, checked)}
    />
    children()
  </label>
}
