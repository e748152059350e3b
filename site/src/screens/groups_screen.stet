// The scoring groups, each with a picture of how far its tests reach toward its limits.
import icons { Icon }
import extra/sortable { Sortable }
import ../navigation
import ../rules/group { Group }
import ../rules/ids { GroupId }
import ../rules/problem { Dimension, Problem }
import ../rules/ruler { ruler_for }
import ../rules/wording { limits_text, listed }
import ../store
import ./parts { DeleteButton, SectionHead }

fn number_of(problem: Problem, group: Group) -> Int {
  (problem.groups.find_where(other => other.id == group.id) else 0) + 1
}

fn move_group(move: sortable.Move<GroupId>) {
  store.attempt(problem => problem.move_group(move.id, move.before))
}

fn delete_group(id: GroupId, number: Int) {
  store.attempt_and_tell(
    problem => problem.remove_group(id),
    "Deleted group {number}. Its tests are still there.",
  )
}

pub view GroupsScreen(problem: Problem) {
  <SectionHead
    title="Scoring groups"
    hint="A bar runs up to a group's limit, on a log scale, and each dot is a size that's tested."
  >
    <button class="primary" on.click={navigation.open(:group(none))}>
      <Icon name={icons.plus}/>"Add group"
    </button>
  </SectionHead>
  if problem.groups.is_empty() {
    <p class="empty">"Add a group for each subtask in the problem's statement."</p>
  } else {
    <Sortable
      items={problem.groups}
      id={group => group.id}
      name={group => limits_text(problem, group)}
      label="Groups"
      by_handle_only
      class="groups"
      on.move={move_group(value)}
    >
      view row(group) {
        <GroupCard problem={problem} group={group} number={number_of(problem, group)}/>
      }
    </Sortable>
  }
}

view GroupCard(problem: Problem, group: Group, number: Int) {
  <div class="group-card" data-hue="{(number - 1) % 6 + 1}">
    <span class="group-chip">"{number}"</span>
    <div class="group-facts">
      <strong>{group.points.with_noun("point", "points")}</strong>
      <small>{problem.tests.count(test => group.holds(test)).with_noun("test", "tests")}</small>
    </div>
    <div class="rulers">
      for dimension in problem.dimensions {
        <Reach problem={problem} group={group} dimension={dimension}/>
      }
    </div>
    <div class="actions">
      <button
        class="ghost icon"
        aria-label="Edit group {number}"
        data-tip="Edit"
        on.click={navigation.open(:group(group))}
      >
        <Icon name={icons.pencil}/>
      </button>
      <DeleteButton label="Delete group {number}" on.delete={delete_group(group.id, number)}/>
    </div>
  </div>
}

view Reach(problem: Problem, group: Group, dimension: Dimension) {
  ruler = ruler_for(problem, group, dimension.id)
  (limit, largest) = (group.limits.get(dimension.id), ruler.marks.last()?.size)

  <span class="limit">
    if limit is some(most) {
      "{dimension.name} ≤ {most.with_commas()}"
    } else {
      "Any {dimension.name}"
    }
  </span>
  <span class="ruler" aria-hidden="true">
    <span class="allowed" style.width="{ruler.limit_percent.round_to(1)}%"></span>
    for mark in ruler.marks {
      <span
        class="dot"
        style.left="{mark.percent.round_to(1)}%"
        data-tip="{dimension.name} = {mark.size.with_commas()}: {listed(mark.names)}"
      ></span>
    }
  </span>
  <small class="largest" class.warning={limit is not none and largest != limit}>
    if largest is some(size) { "tested to {size.with_commas()}" } else { "untested" }
  </small>
}
