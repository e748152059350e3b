// What needs attention, each with a button that leads to where it's put right.
import icons { Icon }
import ../navigation
import ../rules/findings { Finding, Remedy }
import ../rules/test_case { Input }

// More than this would push the scores off the screen.
const shown_at_first = 4

pub view FindingList(found: [Finding], is_fair: Bool) {
  var shows_all = false

  <ul class="findings" aria-label="Findings">
    if is_fair {
      <li class="finding fair">
        <Icon name={icons.shield_check}/>
        <div>
          <strong>"Every solution scores what it deserves"</strong>
          <p>"No recorded mistake slips through any group."</p>
        </div>
      </li>
    }
    for i, finding in found if @shows_all or i < shown_at_first key i {
      <FindingRow finding={finding}/>
    }
  </ul>
  if found.size > shown_at_first {
    <button class="link more" on.click={@shows_all = not @shows_all}>
      if @shows_all { "Show fewer" } else { "Show {found.size - shown_at_first} more" }
    </button>
  }
}

view FindingRow(finding: Finding) {
  <li class="finding" data-severity={finding.severity}>
    match finding.severity {
      :unfair => <Icon name={icons.triangle_alert}/>
      :unknown => <Icon name={icons.hourglass}/>
      :advice => <Icon name={icons.lightbulb}/>
    }
    <div><strong>{finding.title}</strong><p>{finding.detail}</p></div>
    <button on.click={follow(finding.remedy)}>{label_for(finding.remedy)}</button>
  </li>
}

table label_for(remedy: Remedy) -> Str {
  :add_test(_)    => "Add such a test"
  :inspect(_)     => "See its results"
  :record_results => "Record results"
  :see_tests      => "See the tests"
  :see_groups     => "See the groups"
  :see_proposal   => "See which"
}

fn follow(remedy: Remedy) {
  match remedy {
    // A test at the group's limits is the likeliest to catch something.
    :add_test(group) => navigation.open(:new_test(Input { sizes: group.limits }))
    :inspect(solution) => navigation.open(:details(solution))
    :record_results => navigation.show(:results)
    :see_tests => navigation.show(:tests)
    :see_groups => navigation.show(:groups)
    :see_proposal => navigation.show(:trim)
  }
}
