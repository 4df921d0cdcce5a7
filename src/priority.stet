// Chooses among the names of one species.
import ./homonyms { Candidate }
import ./names { Name }
import ./rules

part proofs/priority

pub type Verdict =
  | accepted(Name)
  | undecided(contenders: List<Candidate>)  // The dates can't say which of these wins, if any does.
  | needs_new_name

// Why a name lost.
pub type Loss =
  | outranked(Name)  // This usable name comes before it.
  // This doubtful name comes before it, and if that's a homonym then so is it.
  | overshadowed(Name)
  | homonym(Name)
  | suppressed

pub data Synonym { name: Name, loss: Loss }
pub data Species { verdict: Verdict, synonyms: List<Synonym> }

pub fn Species.name_count(self) -> Int {
  @synonyms.size + match @verdict {
    :accepted(_) => 1
    :undecided(contenders) => contenders.size
    :needs_new_name => 0
  }
}

pub fn Species.any_name(self, matches: fn(Name) -> Bool) -> Bool {
  @synonyms.any(synonym => matches(synonym.name)) or match @verdict {
    :accepted(name) => matches(name)
    :undecided(contenders) => contenders.any(each => matches(each.name))
    :needs_new_name => false
  }
}

// The name is accepted, or still in contention.
pub spec fn Verdict.favors(self, name: Name) -> Bool {
  match self {
    :accepted(accepted) => accepted == name
    :undecided(contenders) => contenders.any(each => each.name == name)
    :needs_new_name => false
  }
}

pub spec fn Species.lists(self, name: Name) -> Bool {
  @synonyms.any(synonym => synonym.name == name) or @verdict.favors(name)
}

pub spec fn casts_shadow(senior: Candidate, name: Name) -> Bool {
  senior.standing is :doubtful(rival)
    and rules.share_epithet(senior.name, name)
    and rules.takes_precedence(senior.name, name)
    and (rival.original_genus == name.original_genus or rival.current_genus == name.current_genus)
}

pub spec fn Loss.is_true_of(self, candidate: Candidate, candidates: [Candidate]) -> Bool {
  match self {
    :suppressed => candidate.standing is :suppressed
    :homonym(rival) => candidate.standing is :homonym(found) and found == rival
    :outranked(winner) => rules.takes_precedence(winner, candidate.name)
      and any each in candidates { each.standing is :usable and each.name == winner }
    :overshadowed(senior) => any each in candidates {
      each.name == senior and casts_shadow(each, candidate.name)
    }
  }
}

pub spec fn Species.has_true_reasons(self, candidates: [Candidate]) -> Bool {
  every synonym in @synonyms {
    any each in candidates {
      each.name == synonym.name and synonym.loss.is_true_of(each, candidates)
    }
  }
}

pub spec fn is_out(candidate: Candidate) -> Bool { candidate.standing is :suppressed | :homonym(_) }

pub spec fn is_in_contention(candidate: Candidate, candidates: [Candidate]) -> Bool {
  not is_out(candidate) and every other in candidates {
    not (other.standing is :usable and rules.takes_precedence(other.name, candidate.name))
      and not casts_shadow(other, candidate.name)
  }
}

pub spec fn Verdict.is_true_of(self, candidates: [Candidate]) -> Bool {
  match self {
    :accepted(name) => (any each in candidates { each.standing is :usable and each.name == name })
      and every other in candidates {
        other.name == name or is_out(other) or rules.takes_precedence(name, other.name)
      }
    :undecided(contenders) => contenders.size > 0
      and (contenders.size > 1 or contenders[0].standing is :doubtful(_))
      and every each in contenders { candidates.has(each) and is_in_contention(each, candidates) }
    :needs_new_name => every each in candidates { is_out(each) }
  }
}

pub fn settle(candidates: [Candidate]) -> Species {
  claim result.verdict.is_true_of(candidates)
  claim every each in candidates { result.lists(each.name) }
  claim result.name_count() == candidates.size
  claim result.has_true_reasons(candidates)
  claim if candidates.all_distinct(each => each.name) and result.verdict is :undecided(contenders) {
    contenders.all_distinct(each => each.name)
  }

  leader = find_leader(candidates)
  doubts = candidates
    .filter(each => each.standing is :doubtful(_))
    .group_by(each => each.name.epithet_key())
  prove are_doubts_of(doubts, candidates)
  prove every each in candidates {
    (loss_of(each, leader, doubts) is none) == is_in_contention(each, candidates)
  }

  prove every each in candidates {
    if loss_of(each, leader, doubts) is some(loss) { loss.is_true_of(each, candidates) }
  }

  proof one_stays_in_front(candidates)
  contenders = candidates.filter(each => loss_of(each, leader, doubts) is none)
  synonyms = candidates.filter_map(each => {
    loss_of(each, leader, doubts).map(loss => Synonym { name: each.name, loss })
  })

  prove synonyms.size == candidates.count(each => loss_of(each, leader, doubts) is not none)
  Species { verdict: verdict_on(contenders), synonyms }
}

// A name that surely loses to any usable name loses to this one, so no other pairs are compared.
fn find_leader(candidates: [Candidate]) -> Name? {
  claim (result is none) == every each in candidates { each.standing is not :usable }
  claim if result is some(best) {
    any each in candidates { each.standing is :usable and each.name == best }
  }

  claim if result is some(best) {
    every each in candidates, other in candidates {
      if each.standing is :usable and rules.takes_precedence(each.name, other.name) {
        rules.takes_precedence(best, other.name)
      }
    }
  }

  usable = candidates.filter(each => each.is_usable())
  leader = try usable.min_by(each => (not each.name.is_protected(), each.name.published.latest))
  leader.name
}

// Returns none if the name may still win. `doubts` has the species' doubtful names, by epithet key.
fn loss_of(candidate: Candidate, leader: Name?, doubts: Map<Text, List<Candidate>>) -> Loss? {
  match candidate.standing {
    :suppressed => :suppressed
    :homonym(rival) => :homonym(rival)
    :usable | :doubtful(_) => {
      name = candidate.name
      if leader is some(best) and best.surely_outranks(name) { return :outranked(best) }
      identical_names = try doubts.get(name.epithet_key())
      senior = try identical_names.first_where(each => overshadows(each, name))
      :overshadowed(senior.name)
    }
  }
}

// The name could only win if the senior one lost to its rival, which would then displace both.
fn overshadows(senior: Candidate, name: Name) -> Bool {
  :doubtful(rival) = senior.standing else return false
  senior.name.surely_outranks(name)
    and (rival.original_genus == name.original_genus or rival.current_genus == name.current_genus)
}

fn verdict_on(take contenders: List<Candidate>) -> Verdict {
  if contenders.is_empty() { return :needs_new_name }
  if contenders is [only] and only.is_usable() { return :accepted(only.name) }
  :undecided(contenders)
}
