// Builds the checklist of all species from their names.
import time { Date }
import ./caseless
import ./histories
import ./homonyms { Candidate }
import ./names { Name }
import ./priority { Species }
import ./rules

part promises, proofs/checklist

// `first` is any one of the species' names, which says what species it is and where it sits.
pub data Entry { first: Name, species: Species }

// promises.stet spells out each of these claims.
pub fn build(names: [Name]) -> List<Entry> {
  proved require rules.is_catalog(names), rules.has_one_grammar(names)

  claim lists_each_name_once(result, names)
  claim every entry in result {
    entry.has_right_verdict(names) and entry.has_true_reasons(names)
  }

  claim every entry in result { entry.agrees_with_every_history(names) }
  claim every entry in result { entry.accepts_no_disqualified_name(names) }
  claim every entry in result { entry.escapes_no_ruling(names) }
  claim keeps_accepted_names_apart(result, names)

  groups = group_by_species(names)
  var entries = List<Entry>()
  for at, group in groups {
    invariant entries.size == at

    entry = Entry { first: group[0].name, species: priority.settle(group) }
    proof verdict_carries_over(entry, group, names)
    proof histories_agree(entry, names)
    entries.push(entry)
  }

  proof accepted_names_stay_apart(entries, names)
  entries
}

// Returns the species that sit in one genus. All of the names are judged first, since an older
// homonym may now sit in another.
pub fn build_genus(names: [Name], genus: Str) -> List<Entry> {
  proved require rules.is_catalog(names), rules.has_one_grammar(names)

  // Every name in the genus is listed under its species, and each species has one entry.
  claim every name in names {
    if rules.sits_in(name, genus) {
      any entry in result {
        entry.first.species == name.species and entry.species.lists(name)
      }
    }
  }

  claim every i in 0..result.size, j in 0..i { result[i].first.species != result[j].first.species }

  // No species is listed with only some of its names, and nothing from outside the genus is listed.
  claim every entry in result, name in names {
    if name.species == entry.first.species { entry.species.lists(name) }
  }

  claim every entry in result, name: Name {
    if entry.species.lists(name) { names.has(name) and rules.sits_in(name, genus) }
  }

  claim result.is_empty() == not names.any(name => rules.sits_in(name, genus))

  // Leaving the other genera out changes no decision.
  claim every entry in result { build(names).has(entry) }

  var entries = build(names)
  prove every entry in entries { entry.keeps_to_one_genus(names) }

  entries.retain(entry => entry.first.sits_in(genus))
  entries
}

fn group_by_species(names: [Name]) -> List<List<Candidate>> {
  proved require rules.is_catalog(names)

  claim result.sum(group => group.size) == names.size
  claim every group in result { is_group(group, names) }
  claim every name in names {
    any group in result {
      any each in group { each.name == name }
    }
  }

  claim every i in 0..result.size, j in 0..i {
    result[i][0].name.species != result[j][0].name.species
  }

  candidates = homonyms.assess(names)
  groups = candidates.group_by(each => each.name.species)
  prove groups.values().sum(group => group.size) == candidates.size by {
    sum_by_groups(candidates, each => each.name.species, groups, _ => 1)
    prove every entry in groups.entry_list() { entry.value.sum(_ => 1) == entry.value.size }
    prove groups.entry_list().sum(entry => entry.value.size) == candidates.size
  }

  prove candidates.all_distinct(each => each.name)
  prove every _, group in groups { group.all_distinct(each => each.name) }
  groups.values()
}
