// The bank as the browser keeps it, and which problem is open. Every change comes through here.
import json
import storage
import extra/undo
import widgets/toasts
import ./rules/bank { Bank, first_bank }
import ./rules/ids { ProblemId }
import ./rules/problem { Problem }
import ./rules/refusal { Refusal }

const max_undo_steps = 100
const open_key = "open-problem"
const bank_key = "bank"

// Before the slot saves over text that it can't read, it copies that to a new key with this prefix.
const unread_prefix = "bank.unread"

// Undo would erase another tab's work, so it can't go back past that.
live saved = storage.slot(
  bank_key,
  first_bank(),
  area: :unsent,
  shows_notice: false,
  on.outside_change: forget_history(),
)

// Each saved text that couldn't be read as a bank, and that hasn't been discarded.
pub var unread = List<Text>()

task notice_unread {
  restart on @saved.is_unreadable

  find_unread()
}

live other_tabs = storage.watch(bank_key, on.outside_change: find_unread())

var history = undo.History<Bank>.new(max_undo_steps)

// Each tab has its own. If another tab deletes this problem then none is open, so that an edit
// which is under way can't land on a different one.
var open_id = ProblemId(Storage.get(:local, open_key)?.to_int() else 1)

pub live problems = @saved.value.problems
pub live problem: Problem? = @saved.value.find(@open_id)
pub live has_save_failed = @saved.has_failed
pub live is_first_visit = @saved.found is none and not @saved.is_unreadable
pub live can_undo = @history.can_undo()
pub live can_redo = @history.can_redo()

pub fn open(id: ProblemId) {
  @open_id = id

  // If this can't be saved, the next visit merely opens another problem.
  _ = Storage.set(:local, open_key, "{Int(id)}")
}

// Changes the open problem, as one step for Undo. A change that's refused leaves it as it was.
pub fn change(make_change: pure fn(edit Problem) fails Refusal) {
  id = @open_id
  change_bank(bank => make_change(edit bank.problems[bank.position_of(id)]))
}

// The same, for a button that has no form to show a refusal in. Returns whether it was made.
pub fn attempt(make_change: pure fn(edit Problem) fails Refusal) -> ignorable Bool {
  change(make_change) catch refusal {
    toasts.show("{refusal}", kind: :error)
    return false
  }

  true
}

// The same, for a change that returns how many tests it touched, and whose `news` gives that
// number. It can't be taken from the screen, since this tab may not have heard of another's save.
pub fn attempt_and_count(
  make_change: pure fn(edit Problem) -> Int fails Refusal,
  news: fn(Int) -> Text,
) {
  id = @open_id
  count = change_bank(bank => make_change(edit bank.problems[bank.position_of(id)])) catch refusal {
    return toasts.show("{refusal}", kind: :error)
  }

  if count > 0 { offer_undo(news(count)) } else { toasts.show(news(count)) }
}

pub fn change_bank<R: Owned, E>(make_change: pure fn(edit Bank) -> R fails E) -> R fails E {
  (answer, before) = @saved.change(bank => {
    // The change is made on a copy, so that a refusal partway through leaves nothing behind.
    var changed = copy bank
    made = make_change(edit changed)
    (made, replace(edit bank, changed))
  })

  find_unread()
  if before == @saved.value { return answer }
  offer_undo.stop()
  @history.record(before)
  answer
}

pub fn add_problem(added: Problem) {
  change_bank(bank => bank.add(added))
  open(ProblemId(@saved.value.last_id))
}

// The offer is withdrawn at the next change, so that its button never undoes something else.
pub action offer_undo(news: Text) {
  restart if running

  if await toasts.show_with_button(news, "Undo") { travel(:back) }
}

pub type Direction = back | forward

// Undoes or redoes a change, and opens the problem that it's in, so that it doesn't go unseen.
pub fn travel(direction: Direction) {
  seen = copy @saved.value
  var bank = copy seen
  has_moved = if direction == :back { @history.undo(edit bank) } else { @history.redo(edit bank) }
  if not has_moved { return }
  offer_undo.stop()
  bank.skip_ids_of(seen)

  // This tab may not have heard of another's save, which the slot's `set` would erase.
  @saved.change(newest => if newest == seen { newest = copy bank })
  find_unread()
  if @saved.value == bank and bank.changed_since(seen) is some(id) { open(id) }
}

fn forget_history() {
  offer_undo.stop()
  @history.clear()
}

// What's under a key, if that's a bank which couldn't be read.
fn unread_at(key: Str) -> Text? {
  if key.starts_with(unread_prefix) { return Storage.get(:unsent, key) }
  if key != bank_key or not @saved.is_unreadable { return none }

  // This tab may not have heard that another has saved a good bank there.
  text = try Storage.get(:unsent, key)
  if json.try_decode<Bank>(text) is none { text } else { none }
}

fn find_unread() {
  @unread.clear()
  for key in Storage.keys(:unsent) {
    if unread_at(key) is some(text) and not @unread.has(text) { @unread.push(text) }
  }
}

// This goes by the text, since a save in any tab may have moved it to another key.
pub fn discard_unread(text: Str) {
  // The slot starts afresh if its own text goes, so what it couldn't save is saved again.
  (bank, is_unsaved) = (copy @saved.value, @saved.has_failed and unread_at(bank_key) == text)

  // If the browser refuses to remove one, it's found again, and its alert stays.
  for key in Storage.keys(:unsent) {
    if unread_at(key) == text { _ = Storage.set(:unsent, key, none) }
  }

  if is_unsaved { @saved.set(bank) }
  find_unread()
}
