// Carries what's proved of one species' candidates over to the whole list of names.
part of checklist

// The group holds just the names of one species, each with its true standing.
spec fn is_group(group: [Candidate], names: [Name]) -> Bool {
  group.size > 0
    and (every each in group {
      names.has(each.name)
        and each.name.species == group[0].name.species
        and each.standing.is_true_of(each.name, names)
    })
    and every name in names {
      if name.species == group[0].name.species {
        any each in group { each.name == name }
      }
    }
}

proof fn verdict_carries_over(entry: Entry, group: [Candidate], names: [Name]) {
  require rules.is_catalog(names)
  require is_group(group, names), entry.first == group[0].name
  require entry.species.verdict.is_true_of(group)
  require entry.species.has_true_reasons(group)
  claim entry.has_right_verdict(names) and entry.has_true_reasons(names)

  prove every each in group {
    priority.is_out(each) == rules.is_disqualified(each.name, names)
      and (each.standing is :usable) == rules.is_usable(each.name, names)
  }

  prove every senior in group, each in group {
    if not priority.is_out(each) {
      rules.overshadows(senior.name, each.name, names)
        == (priority.casts_shadow(senior, each.name)
          or (senior.standing is :usable and rules.takes_precedence(senior.name, each.name)))
    }
  } by {
    shadow_carries_over(senior, each.name, names)
  }

  prove every senior in group, each in group {
    if priority.casts_shadow(senior, each.name) { rules.overshadows(senior.name, each.name, names) }
  } by {
    shadow_carries_over(senior, each.name, names)
  }
}

// A doubtful name's one recorded rival tells whether another name shares all of its rivals.
proof fn shadow_carries_over(senior: Candidate, name: Name, names: [Name]) {
  require rules.is_catalog(names), names.has(senior.name), names.has(name)
  require senior.name.species == name.species, senior.standing.is_true_of(senior.name, names)
  claim if priority.casts_shadow(senior, name) { rules.overshadows(senior.name, name, names) }
  claim if rules.overshadows(senior.name, name, names) {
    senior.standing is :usable
      or priority.casts_shadow(senior, name)
      or rules.is_disqualified(name, names)
  }

  prove senior.name.current_genus == name.current_genus
}
