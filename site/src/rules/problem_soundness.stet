// What `is_well_formed` demands of a file, in the terms in which every change is proved to keep it.
part of problem

pub spec fn Problem.is_sound(self) -> Bool {
  @has_sound_ids() and @has_sound_references() and @has_sound_names()
}

// Every record has an id that has been given out, and that no other record of any kind has.
spec fn Problem.has_sound_ids(self) -> Bool {
  0 <= @last_id <= max_id
    and @dimensions.all_distinct(it => it.id)
    and @groups.all_distinct(it => it.id)
    and @solutions.all_distinct(it => it.id)
    and (every it in @dimensions { 1 <= Int(it.id) <= @last_id })
    and (every it in @groups {
      1 <= Int(it.id) <= @last_id and not @is_dimension_id(Int(it.id))
    })
    and (every it in @solutions {
      1 <= Int(it.id) <= @last_id
        and not @is_dimension_id(Int(it.id))
        and not @is_group_id(Int(it.id))
    })
    and (every it in @tests {
      1 <= Int(it.id)
        and not @is_dimension_id(Int(it.id))
        and not @is_group_id(Int(it.id))
        and not @is_solution_id(Int(it.id))
    })
}

spec fn Problem.is_dimension_id(self, id: Int) -> Bool {
  any it in @dimensions { Int(it.id) == id }
}

spec fn Problem.is_group_id(self, id: Int) -> Bool {
  any it in @groups { Int(it.id) == id }
}

spec fn Problem.is_solution_id(self, id: Int) -> Bool {
  any it in @solutions { Int(it.id) == id }
}

spec fn Problem.has_sound_references(self) -> Bool {
  (every group in @groups {
    every id, _ in group.limits { @is_dimension_id(Int(id)) }
  })
    and (every test in @tests {
      every id, _ in test.results { @is_solution_id(Int(id)) }
    })
}

spec fn Problem.has_sound_names(self) -> Bool {
  not is_blank_name(@name)
    and (every it in @dimensions { not is_blank_name(it.name) })
    and (every it in @solutions { not is_blank_name(it.name) })
    and (every it in @tests { not is_blank_name(it.name) })
    and @dimensions.all_distinct(it => unicode.name_key(it.name))
    and @solutions.all_distinct(it => unicode.name_key(it.name))
    and @tests.all_distinct(it => unicode.name_key(it.name))
}

// Whether no new group had been ticked, and no test had a value for a new size.
spec fn Problem.adds_only_fresh_records_to(self, earlier: Problem) -> Bool {
  (every group in @groups {
    earlier.is_group_id(Int(group.id))
      or every solution in earlier.solutions { not solution.intent.earns.has(group.id) }
  })
    and (every dimension in @dimensions {
      earlier.is_dimension_id(Int(dimension.id))
        or every test in earlier.tests { not test.input.sizes.has(dimension.id) }
    })
}
