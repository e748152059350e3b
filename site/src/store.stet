// The bank as the browser keeps it, and which problem is open. Every change comes through here.
import storage
import extra/undo
import widgets/toasts
import ./rules/bank { Bank, first_bank }
import ./rules/ids { ProblemId }
import ./rules/problem { Problem }
import ./rules/refusal { Refusal }
import ./unread

const max_undo_steps = 100
const open_key = "open-problem"
const bank_key = "bank"

// Undo would erase another tab's work, so it can't go back past that.
live saved = storage.slot(
  bank_key,
  first_bank(),
  area: :unsent,
  shows_notice: false,
  on.outside_change: forget_history(),
)

pub live unread_banks = unread.finder(@saved, bank_key)

var history = undo.History<Bank>.new(max_undo_steps)

// Each tab has its own. If another tab deletes this problem then none is open, so that an edit
// which is under way can't land on a different one.
var open_id = ProblemId(Storage.get(:local, open_key)?.to_int() else 1)

pub live problems = @saved.value.problems
pub live problem: Problem? = @saved.value.find(@open_id)
pub live has_save_failed = @saved.has_failed
pub live is_first_visit = @saved.found is none and not @saved.is_unreadable
pub live can_undo = @history.can_undo()
pub live can_redo = @history.can_redo()

pub fn open(id: ProblemId) {
  @open_id = id

  // If this can't be saved, the next visit merely opens another problem.
  _ = Storage.set(:local, open_key, "{Int(id)}")
}

// Changes the open problem, as one step for Undo. A change that's refused leaves it as it was.
pub fn change<R: Owned>(make_change: pure fn(edit Problem) -> R fails Refusal) -> R {
  id = @open_id
  change_bank(bank => make_change(edit bank.problems[bank.position_of(id)]))
}

// The same, for a button that has no form to show a refusal in. Returns none if it was refused.
pub fn attempt<R: Owned>(make_change: pure fn(edit Problem) -> R fails Refusal) -> ignorable R? {
  answer = change(make_change) catch refusal {
    toasts.show("{refusal}", kind: :error)
    return none
  }

  some(answer)
}

// The same, and then gives the `news`, with a button that undoes the change.
pub fn attempt_and_tell(make_change: pure fn(edit Problem) fails Refusal, news: Str) {
  if attempt(make_change) is not none { offer_undo(news) }
}

// The same, for a change that returns how many tests it touched, and whose `news` gives that
// number. It can't be taken from the screen, since this tab may not have heard of another's save.
pub fn attempt_and_count(
  make_change: pure fn(edit Problem) -> Int fails Refusal,
  news: fn(Int) -> Text,
) {
  count = attempt(make_change) else return
  if count > 0 { offer_undo(news(count)) } else { toasts.show(news(count)) }
}

pub fn change_bank<R: Owned, E>(make_change: pure fn(edit Bank) -> R fails E) -> R fails E {
  (answer, before) = @saved.change(bank => {
    // The change is made on a copy, so that a refusal partway through leaves nothing behind.
    var changed = copy bank
    made = make_change(edit changed)
    (made, replace(edit bank, changed))
  })

  @unread_banks.find()
  if before == @saved.value { return answer }
  offer_undo.stop()
  @history.record(before)
  answer
}

pub fn add_problem(added: Problem) {
  change_bank(bank => bank.add(added))
  open(ProblemId(@saved.value.last_id))
}

// The offer is withdrawn at the next change, so that its button never undoes something else.
pub action offer_undo(news: Text) {
  restart if running

  if await toasts.show_with_button(news, "Undo") { travel(:back) }
}

pub type Direction = back | forward

// Undoes or redoes a change, and opens the problem that it's in, so that it doesn't go unseen.
pub fn travel(direction: Direction) {
  seen = copy @saved.value
  var bank = copy seen
  has_moved = if direction == :back { @history.undo(edit bank) } else { @history.redo(edit bank) }
  if not has_moved { return }
  offer_undo.stop()
  bank.skip_ids_of(seen)

  // This tab may not have heard of another's save, which the slot's `set` would erase.
  @saved.change(newest => if newest == seen { newest = copy bank })
  @unread_banks.find()
  if @saved.value == bank and bank.changed_since(seen) is some(id) { open(id) }
}

fn forget_history() {
  offer_undo.stop()
  @history.clear()
}
