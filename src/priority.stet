// Chooses among the names of one species.
import ./homonyms { Candidate }
import ./names { Name }

pub type Verdict =
  | accepted(Name)
  | undecided(contenders: List<Candidate>)  // The dates can't say which of these wins, if any does.
  | needs_new_name

// Why a name lost.
pub type Loss = outranked(Name) | homonym(Name) | suppressed

pub data Synonym { name: Name, loss: Loss }
pub data Species { verdict: Verdict, synonyms: List<Synonym> }

pub fn settle(candidates: [Candidate]) -> Species {
  leader = find_leader(candidates)
  contenders = candidates.filter(each => loss_of(each, leader) is none)
  synonyms = candidates.filter_map(each => {
    loss_of(each, leader).map(loss => Synonym { name: each.name, loss })
  })

  Species { verdict: verdict_on(contenders), synonyms }
}

// A name that surely loses to any usable name loses to this one, so no other pairs are compared.
fn find_leader(candidates: [Candidate]) -> Name? {
  usable = candidates.filter(each => each.is_usable())
  leader = try usable.min_by(each => (not each.name.is_protected(), each.name.published.latest))
  leader.name
}

// Returns none if the name may still win.
fn loss_of(candidate: Candidate, leader: Name?) -> Loss? {
  match candidate.standing {
    :suppressed => :suppressed
    :homonym(rival) => :homonym(rival)
    :usable | :doubtful(_) => {
      best = try leader
      if best.surely_outranks(candidate.name) { :outranked(best) } else { none }
    }
  }
}

fn verdict_on(take contenders: List<Candidate>) -> Verdict {
  if contenders.is_empty() { return :needs_new_name }
  if contenders is [only] and only.is_usable() { return :accepted(only.name) }
  :undecided(contenders)
}
