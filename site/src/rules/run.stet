// What one solution did with one test, and what that counts as at a time limit.
import ./test_case { Verdict }
import ./times { Time, TimeLimit }

// A TLE `took` as long as it ran before it was stopped. Of a run with no time, all that's known is
// the limit that it was recorded `under`.
pub type Timing = took(Time) | under(TimeLimit)

pub data Run { verdict: Verdict, timing: Timing? = none }

pub fn Run.time(self) -> Time? {
  if @timing is some(:took(time)) { time } else { none }
}

// An AC is known to finish within this time, and a TLE to need longer.
pub fn Run.bound(self) -> Time? {
  match try @timing {
    :took(time) => time
    :under(limit) => limit
  }
}

// None means that it counts as missing.
pub fn Run.counts_as(self, time_limit: Time?) -> Verdict? {
  claim if time_limit is none or @verdict is not :accepted | :too_slow { result == @verdict }
  claim if time_limit is some(limit) {
    match (@verdict, @timing) {
      (:accepted, some(:took(time))) => result
        == if time > limit { Verdict.too_slow } else { :accepted }
      (:too_slow, some(:took(time))) => result == if limit > time { none } else { some(@verdict) }
      (:accepted, some(:under(then))) => result == if limit < then { none } else { some(@verdict) }
      (:too_slow, some(:under(then))) => result == if limit > then { none } else { some(@verdict) }
      (:accepted | :too_slow, none) => result is none
      else => true
    }
  }

  limit = time_limit else return @verdict
  match @verdict {
    :accepted if (try @bound()) <= limit => :accepted
    :accepted => if @time() is none { none } else { :too_slow }
    :too_slow => if (try @bound()) >= limit { :too_slow } else { none }
    else => @verdict
  }
}

// Whether this could have been recorded of a solution that, left to run, takes `needed` and then
// passes or fails.
pub spec fn Run.could_be_of(self, needed: Time, is_right: Bool) -> Bool {
  match (@verdict, @timing) {
    (:accepted, some(:took(time))) => is_right and needed == time
    (:accepted, some(:under(limit))) => is_right and needed <= limit
    (:accepted, none) => is_right
    (:too_slow, some(:took(time))) => needed > time
    (:too_slow, some(:under(limit))) => needed > limit
    (:too_slow, none) => true
    else => not is_right
  }
}
