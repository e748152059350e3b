// Small views that several screens share.
import ../rules/problem { Problem }
import ../rules/test_case { TestCase }

// A screen's heading, with its buttons as the children.
pub view SectionHead(title: Str, hint: Str, children: view()) {
  <header class="section-head">
    <hgroup><h2>{title}</h2><p>{hint}</p></hgroup>
    <div class="row">children()</div>
  </header>
}

// The groups that hold a test. The others leave gaps, so that a column of these lines up.
pub view GroupChips(problem: Problem, test: TestCase) {
  <span class="group-chips">
    if problem.groups.any(group => group.holds(test)) {
      for at, group in problem.groups {
        if group.holds(test) {
          <span class="group-chip" data-hue="{at % 6 + 1}">"{at + 1}"</span>
        } else {
          <span class="group-gap"></span>
        }
      }
    } else {
      <span class="badge warning">"No group"</span>
    }
  </span>
}
