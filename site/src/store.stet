// The bank as the browser keeps it, and which problem is open. Every change comes through here.
import storage
import ./rules/bank { Bank, first_bank }
import ./rules/problem { Problem, Refusal }

live saved = storage.slot("bank", first_bank(), area: :unsent)

pub live problem: Problem? = @saved.value.problems.first()

// Changes the open problem. A change that's refused leaves it as it was.
pub fn change(make_change: pure fn(edit Problem) fails Refusal) {
  id = @problem?.id else fail Refusal.gone
  @saved.change(bank => make_change(edit bank.problems[bank.position_of(id)]))
}
