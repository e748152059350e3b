// All of a setter's problems. This is what the browser saves.
import json { Json }
import ./ids { ProblemId }
import ./problem { Problem, Refusal }
import ./sample { sample_problem }

pub data Bank { problems: List<Problem> = [], last_id: Int = 0 }
pub Bank is Json

pub fn first_bank() -> Bank {
  Bank { problems: [sample_problem(ProblemId(1))], last_id: 1 }
}

pub fn Bank.position_of(self, id: ProblemId) -> Size {
  @problems.find_where(problem => problem.id == id) else fail Refusal.gone
}
