// What one solution did with one test.
import ./test_case { Verdict }
import ./times { Time }

// A TLE `took` as long as it ran before it was stopped.
pub type Timing = took(Time)

pub data Run { verdict: Verdict, timing: Timing? = none }

pub fn Run.time(self) -> Time? {
  if @timing is some(:took(time)) { time } else { none }
}
