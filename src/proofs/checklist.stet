// Carries what's proved of one species' candidates over to the whole list of names.
part of checklist

// The group holds just the names of one species, each with its true standing.
spec fn is_group(group: [Candidate], names: [Name]) -> Bool {
  group.size > 0
    and group.all_distinct(each => each.name)
    and (every each in group {
      names.has(each.name)
        and each.name.species == group[0].name.species
        and each.standing.is_true_of(each.name, names)
    })
    and every name in names {
      if name.species == group[0].name.species {
        any each in group { each.name == name }
      }
    }
}

proof fn verdict_carries_over(entry: Entry, group: [Candidate], names: [Name]) {
  require rules.is_catalog(names)
  require is_group(group, names), entry.first == group[0].name
  require entry.species.verdict.is_true_of(group)
  require entry.species.has_true_reasons(group)
  require if entry.species.verdict is :undecided(contenders) {
    contenders.all_distinct(each => each.name)
  }

  claim entry.has_right_verdict(names) and entry.has_true_reasons(names)

  prove every each in group {
    priority.is_out(each) == rules.is_disqualified(each.name, names)
      and (each.standing is :usable) == rules.is_usable(each.name, names)
  }

  prove every senior in group, each in group {
    if not priority.is_out(each) {
      rules.overshadows(senior.name, each.name, names)
        == (priority.casts_shadow(senior, each.name)
          or (senior.standing is :usable and rules.takes_precedence(senior.name, each.name)))
    }
  } by {
    shadow_carries_over(senior, each.name, names)
  }

  prove every senior in group, each in group {
    if priority.casts_shadow(senior, each.name) { rules.overshadows(senior.name, each.name, names) }
  } by {
    shadow_carries_over(senior, each.name, names)
  }
}

// A doubtful name's one recorded rival tells whether another name shares all of its rivals.
proof fn shadow_carries_over(senior: Candidate, name: Name, names: [Name]) {
  require rules.is_catalog(names), names.has(senior.name), names.has(name)
  require senior.name.species == name.species, senior.standing.is_true_of(senior.name, names)
  claim if priority.casts_shadow(senior, name) { rules.overshadows(senior.name, name, names) }
  claim if rules.overshadows(senior.name, name, names) {
    senior.standing is :usable
      or priority.casts_shadow(senior, name)
      or rules.is_disqualified(name, names)
  }
}

proof fn histories_agree(entry: Entry, names: [Name]) {
  require rules.is_catalog(names), entry.has_right_verdict(names), entry.has_true_reasons(names)
  claim entry.agrees_with_every_history(names)

  prove every synonym in entry.species.synonyms {
    not histories.sometimes_wins(synonym.name, names)
  } by {
    match synonym.loss {
      :suppressed | :homonym(_) => histories.disqualified_never_wins(synonym.name, names)
      :outranked(senior) | :overshadowed(senior) =>
        histories.overshadowed_never_wins(senior, synonym.name, names)
    }
  }

  match entry.species.verdict {
    :accepted(name) => histories.sure_winner_always_wins(name, names)
    :undecided(contenders) => {
      prove every i, each in contenders {
        histories.sometimes_wins(each.name, names) and not histories.always_wins(each.name, names)
      } by {
        histories.contender_sometimes_wins(each.name, names)
        if each.standing is :doubtful(rival) {
          histories.doubtful_sometimes_loses(each.name, rival, names)
        } else {
          histories.contender_sometimes_loses(
            each.name,
            contenders[if i == 0 { 1 } else { 0 }].name,
            names,
          )
        }
      }
    }
    :needs_new_name => {}
  }
}

// Two names that are accepted in one genus aren't homonyms, so they have different headwords. A
// change of ending can't make them alike, since different adjectives share no form.
proof fn accepted_names_stay_apart(entries: [Entry], names: [Name]) {
  require rules.has_one_grammar(names)
  require every entry in entries { entry.has_right_verdict(names) }
  require every i in 0..entries.size, j in 0..i {
    entries[i].first.species != entries[j].first.species
  }

  claim keeps_accepted_names_apart(entries, names)
}

// The entry lists only names of its own species. They include `first`, and all sit where it does.
spec fn Entry.keeps_to_one_genus(self, names: [Name]) -> Bool {
  names.has(@first)
    and (every name in names {
      if name.species == @first.species { name.current_genus == @first.current_genus }
    })
    and every name: Name {
      if @species.lists(name) { names.has(name) and name.species == @first.species }
    }
}
