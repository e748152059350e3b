// A problem as a file, to keep as a backup or to send to another setter.
import json { Json }
import ./problem { Problem }

const format_name = "contest-test-case-bank/1"

data ProblemFile { format: Text, problem: Problem }
ProblemFile is Json { is_saved = true }

pub fn write(problem: Problem) -> Text {
  json.pretty(json.encode(ProblemFile { format: format_name, problem }))
}

// A file may have been edited by hand, so its ids are checked as well as its shape.
pub fn read_problem(text: Str) -> Problem? {
  claim if result is some(problem) { problem.is_sound() }
  claim every saved: Problem {
    if saved.is_sound() and json.means(text, ProblemFile { format: format_name, problem: saved }) {
      json.is_copy(result, saved)
    }
  }

  file = try json.try_decode<ProblemFile>(text)
  prove every saved: Problem {
    if json.is_copy(some(file.problem), saved) { not saved.is_sound() or file.problem.is_sound() }
  } by {
    copies_are_sound(file.problem, saved)
  }

  if file.format == format_name and file.problem.is_well_formed() { file.problem } else { none }
}

// With Problem's claim that every change keeps it sound, this covers every backup.
pub fn a_backup_opens_as_it_was_saved(problem: Problem) -> ProofOnly<Bool> {
  claim if problem.is_sound() { result }

  text = write(problem)
  opened = read_problem(text)
  proof_only(json.is_copy(opened, problem))
}

proof fn copies_are_sound(copied: Problem, problem: Problem) {
  require json.is_copy(some(copied), problem)

  claim if problem.is_sound() { copied.is_sound() }
}
