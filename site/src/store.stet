// The bank as the browser keeps it, and which problem is open. Every change comes through here.
import storage
import extra/undo
import widgets/toasts
import ./rules/bank { Bank, first_bank }
import ./rules/problem { Problem, Refusal }

const max_undo_steps = 100

// Undo would erase another tab's work, so it can't go back past that.
live saved = storage.slot("bank", first_bank(), area: :unsent, on.outside_change: forget_history())

var history = undo.History<Bank>.new(max_undo_steps)

pub live problem: Problem? = @saved.value.problems.first()
pub live can_undo = @history.can_undo()
pub live can_redo = @history.can_redo()

// Changes the open problem, as one step for Undo. A change that's refused leaves it as it was.
pub fn change(make_change: pure fn(edit Problem) fails Refusal) {
  id = @problem?.id else fail Refusal.gone
  change_bank(bank => make_change(edit bank.problems[bank.position_of(id)]))
}

// The same, for a button that has no form to show a refusal in. Returns whether it was made.
pub fn attempt(make_change: pure fn(edit Problem) fails Refusal) -> ignorable Bool {
  change(make_change) catch refusal {
    toasts.show("{refusal}", kind: :error)
    return false
  }

  true
}

fn change_bank(make_change: pure fn(edit Bank) fails Refusal) {
  before = @saved.change(bank => {
    // The change is made on a copy, so that a refusal partway through leaves nothing behind.
    var changed = copy bank
    make_change(edit changed)
    replace(edit bank, changed)
  })

  if before == @saved.value { return }
  offer_undo.stop()
  @history.record(before)
}

// The offer is withdrawn at the next change, so that its button never undoes something else.
pub action offer_undo(news: Text) {
  restart if running

  if await toasts.show_with_button(news, "Undo") { travel(:back) }
}

pub type Direction = back | forward

pub fn travel(direction: Direction) {
  var bank = copy @saved.value
  has_moved = if direction == :back { @history.undo(edit bank) } else { @history.redo(edit bank) }
  if has_moved { @saved.set(bank) }
  offer_undo.stop()
}

fn forget_history() {
  offer_undo.stop()
  @history.clear()
}
