// Each kind of record has its own type of id, so that one can't be passed in place of another.

pub type DimensionId = distinct Int
pub type GroupId = distinct Int
pub type ProblemId = distinct Int
pub type SolutionId = distinct Int
pub type TestId = distinct Int
