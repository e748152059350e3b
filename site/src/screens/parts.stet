// Small views that several screens share.
import icons { Icon }
import ../rules/problem { Problem }
import ../rules/report { Standing }
import ../rules/run { Run }
import ../rules/test_case { TestCase, Verdict }
import ../rules/times { Time, time_text }
import ../rules/wording { run_text }

// A screen's heading, with its buttons as the children.
pub view SectionHead(title: Str, hint: Str, children: view()) {
  <header class="section-head">
    <hgroup><h2>{title}</h2><p>{hint}</p></hgroup>
    <div class="row">children()</div>
  </header>
}

// The groups that hold a test. The others leave gaps, so that a column of these lines up.
pub view GroupChips(problem: Problem, test: TestCase) {
  <span class="group-chips">
    if problem.groups.any(group => group.holds(test)) {
      for at, group in problem.groups {
        if group.holds(test) {
          <span class="group-chip" data-hue="{at % 6 + 1}">"{at + 1}"</span>
        } else {
          <span class="group-gap"></span>
        }
      }
    } else {
      <span class="badge warning">"No group"</span>
    }
  </span>
}

pub view VerdictMark(verdict: Verdict?) {
  <span class="verdict" data-verdict={verdict}>{verdict?.code else "?"}</span>
}

// A result and its time. One that counts as something else shows both, in the color of the second.
pub view RunMark(run: Run?, time_limit: Time?) {
  if run is some(recorded) and (recorded.timing is not none or time_limit is not none) {
    counted = recorded.counts_as(time_limit)
    <span class="run" data-tip={run_text(recorded, time_limit)}>
      if counted == recorded.verdict {
        <VerdictMark verdict={counted}/>
      } else {
        <span class="verdict recounted" data-verdict={counted}>
          "{recorded.verdict.code}→{counted?.code else "?"}"
        </span>
      }
      if recorded.time() is some(time) { <small class="time">" {time_text(time)}"</small> }
    </span>
  } else {
    <VerdictMark verdict={run?.verdict}/>
  }
}

pub view Tile(standing: Standing, points: Int) {
  <span class="tile" data-standing={standing} data-tip={standing.label}>
    match standing {
      :earned => { <Icon name={icons.check}/> "{points}" }
      :stopped => { <Icon name={icons.x}/> "0" }
      :slips_through => { <Icon name={icons.triangle_alert}/> "{points} undeserved" }
      :wrongly_failed => { <Icon name={icons.triangle_alert}/> "0 of {points}" }
      :undecided => { <Icon name={icons.hourglass}/> "Undecided" }
    }
  </span>
}

// The second click of a double click would land on the row that has taken the deleted one's place.
pub view DeleteButton(label: Str, on.delete) {
  <button
    class="ghost icon"
    aria-label={label}
    data-tip="Delete"
    on.click={if event.click_count <= 1 { on.delete() }}
  >
    <Icon name={icons.trash_2}/>
  </button>
}
