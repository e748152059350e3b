// The bank as the browser keeps it, and which problem is open. Every change comes through here.
import storage
import ./rules/bank { Bank, first_bank }
import ./rules/problem { Problem }

live saved = storage.slot("bank", first_bank(), area: :unsent)

pub live problem: Problem? = @saved.value.problems.first()
