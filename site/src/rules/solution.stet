// A sample solution, and what its author thinks that it ought to score.
import ./group { Group }
import ./ids { GroupId, SolutionId }

pub table Kind | label: Str {
  correct      | "Correct"
  wrong        | "Wrong"
  slow         | "Slow"
}

// What a setter says about a solution. `note` describes its idea, or its mistake.
pub data Intent { kind: Kind, note: Text = "", earns: List<GroupId> = [] }

pub data Solution { key id: SolutionId, name: Text, intent: Intent }

// A tick for a group that has been deleted makes no difference.
pub fn Solution.says_the_same_as(self, other: Solution, groups: [Group]) -> Bool {
  claim if result {
    (@name, @intent.kind, @intent.note) == (other.name, other.intent.kind, other.intent.note)
      and groups.all(group => @intent.deserves(group) == other.intent.deserves(group))
  }

  claim if self == other { result }

  @name == other.name
    and Intent { ..@intent, earns: [] } == Intent { ..other.intent, earns: [] }
    and groups.all(group => @intent.deserves(group) == other.intent.deserves(group))
}

// A correct solution deserves every group, including one that's added later.
pub fn Intent.deserves(self, group: Group) -> Bool {
  claim if @kind == :correct {
    result
  } else {
    result == (any id in @earns { id == group.id })
  }

  @kind == :correct or @earns.has(group.id)
}

pub fn Intent.deserved_points(self, groups: [Group]) -> Int {
  claim result == groups.filter(group => @deserves(group)).sum(group => group.points)

  groups.sum(group => if @deserves(group) { group.points } else { 0 })
}
