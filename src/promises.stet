// What `build` promises of a checklist, in the terms of `rules` and `histories`. None of this runs.
part of checklist

// Every name is listed under its species, none is added, and each species has one entry.
pub spec fn lists_each_name_once(entries: [Entry], names: [Name]) -> Bool {
  (every name in names {
    any entry in entries {
      entry.first.species == name.species and entry.species.lists(name)
    }
  })
    and (every entry in entries { names.has(entry.first) })
    and entries.sum(entry => entry.species.name_count()) == names.size
    and every i in 0..entries.size, j in 0..i {
      entries[i].first.species != entries[j].first.species
    }
}

// A contender is said to be a possible homonym unless it's usable, and of a name that it may be.
pub spec fn has_true_doubt(contender: Candidate, names: [Name]) -> Bool {
  match contender.standing {
    :usable => rules.is_usable(contender.name, names)
    :doubtful(rival) => names.has(rival) and rules.may_be_junior_to(contender.name, rival)
    :homonym(_) | :suppressed => false
  }
}

pub spec fn Entry.has_right_verdict(self, names: [Name]) -> Bool {
  match @species.verdict {
    :accepted(name) => name.species == @first.species and rules.is_winner(name, names)
    :undecided(contenders) => contenders.size > 0
      and contenders.all_distinct(each => each.name)
      and (contenders.size > 1 or not rules.is_usable(contenders[0].name, names))
      and every each in contenders {
        each.name.species == @first.species
          and rules.may_win(each.name, names)
          and has_true_doubt(each, names)
      }
    :needs_new_name => every name in names {
      if name.species == @first.species { rules.is_disqualified(name, names) }
    }
  }
}

pub spec fn Entry.has_true_reasons(self, names: [Name]) -> Bool {
  every synonym in @species.synonyms {
    names.has(synonym.name) and synonym.name.species == @first.species and match synonym.loss {
      :suppressed => synonym.name.ruling == :suppressed
      :homonym(rival) => names.has(rival) and rules.must_yield(synonym.name, rival)
      :outranked(winner) => names.has(winner)
        and winner.species == @first.species
        and rules.is_usable(winner, names)
        and rules.takes_precedence(winner, synonym.name)
      :overshadowed(senior) => names.has(senior)
        and not rules.is_disqualified(senior, names)
        and rules.overshadows(senior, synonym.name, names)
    }
  }
}

// An accepted name wins in every order of publication that the dates allow, a contender wins in
// some and not in others, and a name that lost wins in none.
pub spec fn Entry.agrees_with_every_history(self, names: [Name]) -> Bool {
  (every synonym in @species.synonyms { not histories.sometimes_wins(synonym.name, names) })
    and match @species.verdict {
      :accepted(name) => histories.always_wins(name, names)
      :undecided(contenders) => every each in contenders {
        histories.sometimes_wins(each.name, names) and not histories.always_wins(each.name, names)
      }
      :needs_new_name => true
    }
}

// An accepted name is never suppressed. Unless it's protected, it's older than all of its homonyms
// that still count.
pub spec fn Entry.accepts_no_disqualified_name(self, names: [Name]) -> Bool {
  if @species.verdict is :accepted(name) {
    name.ruling != :suppressed and every rival in names {
      if rules.are_homonyms(name, rival) and rival.ruling != :suppressed {
        name.ruling == :protected or name.published.latest < rival.published.earliest
      }
    }
  }
}

// A suppressed name doesn't win from a second row.
pub spec fn Entry.escapes_no_ruling(self, names: [Name]) -> Bool {
  @favors_no_look_alike(names) and @accepts_no_suppressed_repeat(names)
}

// A name with no ruling isn't accepted, or left in contention, if it looks like a suppressed one.
spec fn Entry.favors_no_look_alike(self, names: [Name]) -> Bool {
  every name in names, other in names {
    if @species.verdict.favors(name) and name.ruling is none and other.ruling == :suppressed {
      not rules.look_alike(name, other)
    }
  }
}

// Even if the accepted name is protected, no suppressed row repeats it in its original genus,
// unless the curator has labeled the two as different species.
spec fn Entry.accepts_no_suppressed_repeat(self, names: [Name]) -> Bool {
  every other in names, day: Date {
    if @species.verdict is :accepted(name)
        and other.ruling == :suppressed
        and other.original_genus == name.original_genus
        and rules.share_epithet(other, name)
        and caseless.key(other.author) == caseless.key(name.author)
        and other.published.allows(day)
        and name.published.allows(day) {
      other.species != name.species and other.species_id != "" and name.species_id != ""
    }
  }
}

// No two species are accepted in one genus under the same epithet, as it's typed or as it's
// printed, hyphens aside, or under two forms of one adjective.
pub spec fn keeps_accepted_names_apart(entries: [Entry], names: [Name]) -> Bool {
  every i in 0..entries.size, j in 0..i {
    if entries[i].species.verdict is :accepted(a)
        and entries[j].species.verdict is :accepted(b)
        and a.current_genus == b.current_genus {
      a.epithet.replace("-", "") != b.epithet.replace("-", "")
        and not are_cited_alike(a, b)
        and not rules.are_forms_of_one_adjective(a, b, names)
    }
  }
}

// A citation fails to return only if it's too long to hold, and then nothing is printed.
spec fn are_cited_alike(a: Name, b: Name) -> Bool {
  a.cited_epithet() returns _
    and b.cited_epithet() returns _
    and a.cited_epithet().replace("-", "") == b.cited_epithet().replace("-", "")
}
