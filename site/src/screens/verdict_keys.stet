// The keys that mark the selected results. W and A are each a key, and yet WA is one verdict.
import browser
import ../rules/test_case { Verdict }

const most_ms_within_wa = 1000.0

// When W was last pressed, and how many clicks and keys but Shift there have been since.
data LastW { time_stamp: F64, presses_since: Int = 0 }

pub fn key_for(verdict: Verdict) -> Str { verdict.code[..1] }

fn is_shortcut(event: KeyEvent) -> Bool { event.ctrl or event.meta or event.alt }

// A Korean keyboard gives "ㅁ" for the A key, so a key that isn't Latin goes by where it is.
fn verdict_for_key(event: KeyEvent) -> Verdict? {
  if is_shortcut(event) { return none }
  letter = if event.key.size == 1 { event.key } else { try event.code.strip_prefix("Key") }
  Verdict.all.first_where(verdict => key_for(verdict) == letter.upper_ascii())
}

// The A of "WA" is told from a correction by how soon it comes. A key that's held down is one
// press.
fn ends_wa(event: KeyEvent, last_w: LastW?) -> Bool {
  w = last_w else return false

  // A press is counted before the sheet hears it, so the one since the W is this A itself.
  is_next_press = w.presses_since == 1
  verdict_for_key(event) == :accepted
    and is_next_press
    and (event.repeat or event.time_stamp - w.time_stamp <= most_ms_within_wa)
}

// The sheet passes its key events to `press` and `release`. A mark of none clears the results.
pub helper listener(on.mark: Verdict?) {
  var last_w: LastW? = none

  // The grid keeps some keys to itself, so these hear each press before it does.
  task count_presses {
    window.on_keydown(
      key => if key.key != "Shift" and not key.repeat { count_press() },
      capture: true,
    )
    window.on_pointerdown(_ => count_press(), capture: true)
  }

  fn count_press() {
    if edit @last_w is some(w) { w.presses_since += 1 }
  }

  pub fn press(event: KeyEvent) {
    verdict = verdict_for_key(event) else return
    if ends_wa(event, @last_w) { return }
    if verdict == :wrong_answer { @last_w = LastW { time_stamp: event.time_stamp } }
    on.mark(verdict)
  }

  // The grid keeps the press of Delete to itself, so clearing goes by the release.
  pub fn release(event: KeyEvent) {
    if not is_shortcut(event) and event.key is "Delete" | "Backspace" { on.mark(none) }
  }
}
