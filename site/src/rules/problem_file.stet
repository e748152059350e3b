// A problem as a file, to keep as a backup or to send to another setter.
import json { Json }
import ./problem { Problem }

const format_name = "contest-test-case-bank/1"

data ProblemFile { format: Text, problem: Problem }
ProblemFile is Json { is_saved = true }

pub fn write(problem: Problem) -> Text {
  json.pretty(json.encode(ProblemFile { format: format_name, problem }))
}

// A file may have been edited by hand, so its ids are checked as well as its shape.
pub fn read_problem(text: Str) -> Problem? {
  file = try json.try_decode<ProblemFile>(text)
  if file.format == format_name and file.problem.is_well_formed() { file.problem } else { none }
}
