// What a register's maps have to hold, for it to notice each row that contradicts an earlier one.
part of register

// Each species_id has a number of its own, which just its names have.
spec fn is_numbered(names: [Name], species_by_id: Map<Text, FirstRow>, next_number: Int) -> Bool {
  (every name in names { name.species < next_number })
    and (every _, first in species_by_id { first.species < next_number })
    and (every id, first in species_by_id, other_id, other in species_by_id {
      id == other_id or first.species != other.species
    })
    and every name in names, id, first in species_by_id {
      (name.species == first.species)
        == (name.species_id != "" and id == caseless.key(name.species_id))
    }
}

spec fn has_first_row(name: Name, species_by_id: Map<Text, FirstRow>) -> Bool {
  name.species_id == ""
    or (species_by_id.get(caseless.key(name.species_id)) is some(first)
      and first.current_genus == name.current_genus)
}

spec fn is_mentioned(name: Name, mentions_by_name: Map<Identity, List<Mention>>) -> Bool {
  identity_of(name) returns _
    and mentions_by_name.get(identity_of(name)) is some(mentions)
    and any mention in mentions {
      mention.published == name.published
        and if name.species_id == "" {
          mention.species is none
        } else {
          mention.species == name.species
        }
    }
}
