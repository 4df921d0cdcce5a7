// Builds the checklist of all species from their names.
import ./homonyms
import ./names { Name }
import ./priority { Species }

// `first` is any one of the species' names, which says what species it is and where it sits.
pub data Entry { first: Name, species: Species }

pub fn build(names: [Name]) -> List<Entry> {
  by_species = homonyms.assess(names).group_by(each => each.name.species)
  by_species.map((_, group) => Entry { first: group[0].name, species: priority.settle(group) })
}
