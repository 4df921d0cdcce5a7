// Carries what's proved of one species' candidates over to the whole list of names.
part of checklist

// The group holds just the names of one species, each with its true standing.
spec fn is_group(group: [Candidate], names: [Name]) -> Bool {
  group.size > 0
    and (every each in group {
      names.has(each.name)
        and each.name.species == group[0].name.species
        and each.standing.is_true_of(each.name, names)
    })
    and every name in names {
      if name.species == group[0].name.species {
        any each in group { each.name == name }
      }
    }
}

proof fn verdict_carries_over(entry: Entry, group: [Candidate], names: [Name]) {
  require is_group(group, names), entry.first == group[0].name
  require entry.species.verdict.is_true_of(group)
  claim entry.has_right_verdict(names)

  prove every each in group {
    priority.is_out(each) == rules.is_disqualified(each.name, names)
      and (each.standing is :usable) == rules.is_usable(each.name, names)
  }
}
