// Chooses among the names of one species.
import ./names { Name }

pub type Verdict =
  | accepted(Name)
  | undecided(contenders: List<Name>)  // The dates are too vague to say which of these wins.

// Why a name lost.
pub type Loss = outranked(Name)

pub data Synonym { name: Name, loss: Loss }
pub data Species { verdict: Verdict, synonyms: List<Synonym> }

pub fn settle(names: [Name]) -> Species {
  // A name that's surely younger than any other is surely younger than this one.
  leader = names.min_by(name => name.published.latest)

  var contenders = List<Name>(), synonyms = List<Synonym>()
  for name in names {
    if leader is some(best) and best.published.is_surely_before(name.published) {
      synonyms.push(Synonym { name, loss: :outranked(best) })
    } else {
      contenders.push(name)
    }
  }

  verdict: Verdict = if contenders is [only] { :accepted(only) } else { :undecided(contenders) }
  Species { verdict, synonyms }
}
