// Builds the checklist of all species from their names.
import time { Date }
import ./caseless
import ./histories
import ./homonyms { Candidate }
import ./names { Name }
import ./priority { Species }
import ./rules

part proofs/checklist

// `first` is any one of the species' names, which says what species it is and where it sits.
pub data Entry { first: Name, species: Species }

// A contender is said to be a possible homonym unless it's usable, and of a name that it may be.
pub spec fn has_true_doubt(contender: Candidate, names: [Name]) -> Bool {
  match contender.standing {
    :usable => rules.is_usable(contender.name, names)
    :doubtful(rival) => names.has(rival) and rules.may_be_junior_to(contender.name, rival)
    :homonym(_) | :suppressed => false
  }
}

pub spec fn Entry.has_right_verdict(self, names: [Name]) -> Bool {
  match @species.verdict {
    :accepted(name) => name.species == @first.species and rules.is_winner(name, names)
    :undecided(contenders) => contenders.size > 0
      and contenders.all_distinct(each => each.name)
      and (contenders.size > 1 or not rules.is_usable(contenders[0].name, names))
      and every each in contenders {
        each.name.species == @first.species
          and rules.may_win(each.name, names)
          and has_true_doubt(each, names)
      }
    :needs_new_name => every name in names {
      if name.species == @first.species { rules.is_disqualified(name, names) }
    }
  }
}

pub spec fn Entry.has_true_reasons(self, names: [Name]) -> Bool {
  every synonym in @species.synonyms {
    names.has(synonym.name) and synonym.name.species == @first.species and match synonym.loss {
      :suppressed => synonym.name.ruling == :suppressed
      :homonym(rival) => names.has(rival) and rules.must_yield(synonym.name, rival)
      :outranked(winner) => names.has(winner)
        and winner.species == @first.species
        and rules.is_usable(winner, names)
        and rules.takes_precedence(winner, synonym.name)
      :overshadowed(senior) => names.has(senior)
        and not rules.is_disqualified(senior, names)
        and rules.overshadows(senior, synonym.name, names)
    }
  }
}

// An accepted name wins in every order of publication that the dates allow, a contender wins in
// some and not in others, and a name that lost wins in none.
pub spec fn Entry.agrees_with_every_history(self, names: [Name]) -> Bool {
  (every synonym in @species.synonyms { not histories.sometimes_wins(synonym.name, names) })
    and match @species.verdict {
      :accepted(name) => histories.always_wins(name, names)
      :undecided(contenders) => every each in contenders {
        histories.sometimes_wins(each.name, names) and not histories.always_wins(each.name, names)
      }
      :needs_new_name => true
    }
}

pub fn build(names: [Name]) -> List<Entry> {
  proved require rules.is_catalog(names), rules.has_one_grammar(names)

  claim every entry in result {
    entry.has_right_verdict(names) and entry.has_true_reasons(names)
  }

  claim every entry in result { entry.agrees_with_every_history(names) }

  // Every name is listed under its species, none is added, and each species has one entry.
  claim every name in names {
    any entry in result {
      entry.first.species == name.species and entry.species.lists(name)
    }
  }

  claim every entry in result { names.has(entry.first) }
  claim result.sum(entry => entry.species.name_count()) == names.size
  claim every i in 0..result.size, j in 0..i { result[i].first.species != result[j].first.species }

  // An accepted name is never suppressed. Unless it's protected, it's older than all of its
  // homonyms that still count.
  claim every entry in result {
    if entry.species.verdict is :accepted(name) {
      name.ruling != :suppressed and every rival in names {
        if rules.are_homonyms(name, rival) and rival.ruling != :suppressed {
          name.ruling == :protected or name.published.latest < rival.published.earliest
        }
      }
    }
  }

  // No row that could be the accepted name's own says that it's suppressed, unless the curator has
  // labeled the two as different species, or protected the name under another original genus.
  claim every entry in result, other in names, day: Date {
    if entry.species.verdict is :accepted(name)
        and other.ruling == :suppressed
        and (other.original_genus == name.original_genus
          or (other.current_genus == name.current_genus and name.ruling is none))
        and rules.share_epithet(other, name)
        and caseless.key(other.author) == caseless.key(name.author)
        and other.published.allows(day)
        and name.published.allows(day) {
      other.species != name.species and other.species_id != "" and name.species_id != ""
    }
  }

  // A name with no ruling isn't accepted, or left in contention, if it looks like a suppressed one.
  claim every entry in result, name in names, other in names {
    if entry.species.verdict.favors(name) and name.ruling is none and other.ruling == :suppressed {
      not rules.look_alike(name, other)
    }
  }

  // No two species are accepted under the same name, or names that differ only by hyphens.
  claim every i in 0..result.size, j in 0..i {
    if result[i].species.verdict is :accepted(a) and result[j].species.verdict is :accepted(b) {
      a.current_genus != b.current_genus or a.epithet.replace("-", "") != b.epithet.replace("-", "")
    }
  }

  // Nor under names that are printed alike, or under two forms of one adjective.
  claim every i in 0..result.size, j in 0..i {
    if result[i].species.verdict is :accepted(a)
        and result[j].species.verdict is :accepted(b)
        and a.current_genus == b.current_genus {
      a.cited_epithet().replace("-", "") != b.cited_epithet().replace("-", "")
        and not rules.are_forms_of_one_adjective(a, b, names)
    }
  }

  groups = group_by_species(names)
  var entries = List<Entry>()
  for at, group in groups {
    invariant entries.size == at

    entry = Entry { first: group[0].name, species: priority.settle(group) }
    proof verdict_carries_over(entry, group, names)
    proof histories_agree(entry, names)
    entries.push(entry)
  }

  proof accepted_names_stay_apart(entries, names)
  entries
}

// Returns the species that sit in one genus. All of the names are judged first, since an older
// homonym may now sit in another.
pub fn build_genus(names: [Name], genus: Str) -> List<Entry> {
  proved require rules.is_catalog(names), rules.has_one_grammar(names)

  // Every name in the genus is listed under its species, and each species has one entry.
  claim every name in names {
    if rules.sits_in(name, genus) {
      any entry in result {
        entry.first.species == name.species and entry.species.lists(name)
      }
    }
  }

  claim every i in 0..result.size, j in 0..i { result[i].first.species != result[j].first.species }

  // No species is listed with only some of its names, and nothing from outside the genus is listed.
  claim every entry in result, name in names {
    if name.species == entry.first.species { entry.species.lists(name) }
  }

  claim every entry in result, name: Name {
    if entry.species.lists(name) { names.has(name) and rules.sits_in(name, genus) }
  }

  claim result.is_empty() == not names.any(name => rules.sits_in(name, genus))

  // Leaving the other genera out changes no decision.
  claim every entry in result { build(names).has(entry) }

  var entries = build(names)
  prove every entry in entries { entry.keeps_to_one_genus(names) }

  entries.retain(entry => entry.first.sits_in(genus))
  entries
}

fn group_by_species(names: [Name]) -> List<List<Candidate>> {
  proved require rules.is_catalog(names)

  claim result.sum(group => group.size) == names.size
  claim every group in result { is_group(group, names) }
  claim every name in names {
    any group in result {
      any each in group { each.name == name }
    }
  }

  claim every i in 0..result.size, j in 0..i {
    result[i][0].name.species != result[j][0].name.species
  }

  candidates = homonyms.assess(names)
  groups = candidates.group_by(each => each.name.species)
  prove groups.values().sum(group => group.size) == candidates.size by {
    sum_by_groups(candidates, each => each.name.species, groups, _ => 1)
    prove every entry in groups.entry_list() { entry.value.sum(_ => 1) == entry.value.size }
    prove groups.entry_list().sum(entry => entry.value.size) == candidates.size
  }

  prove candidates.all_distinct(each => each.name)
  prove every _, group in groups { group.all_distinct(each => each.name) }
  groups.values()
}
