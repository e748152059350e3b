// The menu that opens, adds and deletes problems.
import icons { Icon }
import widgets/dialog
import widgets/menus { Menu, MenuItem, RadioItem }
import ./navigation
import ./rules/ids { ProblemId }
import ./rules/problem { Problem }
import ./rules/sample { sample_problem }
import ./store

action delete_problem(problem: Problem) {
  skip if running

  detail = "Its tests, groups, solutions and results go with it."
  if await dialog.confirm(
    "Delete {problem.name}?",
    detail: detail,
    accept: "Delete",
    is_destructive: true,
  ) {
    store.change_bank(bank => bank.problems.retain(other => other.id != problem.id))
    store.offer_undo("Deleted {problem.name}.")
  }
}

pub view ProblemMenu() {
  <Menu aria-label="Problems" class="ghost problem-menu">
    view label() {
      <span>{store.problem?.name else "Problems"}</span><Icon name={icons.chevron_down}/>
    }
    for problem in store.problems key problem.id {
      <RadioItem checked={problem.id == store.problem?.id} on.click={store.open(problem.id)}>
        {problem.name}
      </RadioItem>
    }
    if not store.problems.is_empty() { <hr/> }
    <MenuItem on.click={navigation.open(:problem(none))}>
      <Icon name={icons.plus}/>"New problem…"
    </MenuItem>
    <MenuItem on.click={store.add_problem(sample_problem(ProblemId(0)))}>
      <Icon name={icons.sparkles}/>"Add the sample problem"
    </MenuItem>
    if store.problem is some(problem) {
      <hr/>
      <MenuItem class="danger" on.click={delete_problem(problem)}>
        <Icon name={icons.trash_2}/>"Delete this problem…"
      </MenuItem>
    }
  </Menu>
}

// Shown while no problem is open.
pub view Shelf() {
  <div class="empty shelf">
    <h1>
      if store.problems.is_empty() { "There are no problems yet" } else { "Choose a problem" }
    </h1>
    <div class="row">
      for problem in store.problems key problem.id {
        <button on.click={store.open(problem.id)}>{problem.name}</button>
      }
      <button class="primary" on.click={navigation.open(:problem(none))}>"Start a problem"</button>
    </div>
  </div>
}
