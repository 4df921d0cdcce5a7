// Why choosing among a species' names always leaves one, unless they're all disqualified.
part of priority

// The map holds just the doubtful candidates, by epithet.
spec fn are_doubts_of(doubts: Map<Text, List<Candidate>>, candidates: [Candidate]) -> Bool {
  (every epithet, group in doubts, each in group {
    candidates.has(each) and rules.headword(each.name) == epithet
  })
    and every each in candidates {
      if each.standing is :doubtful(_) {
        doubts.get(rules.headword(each.name)) is some(group) and group.has(each)
      }
    }
}

// Whatever comes after any name that isn't disqualified comes after one that's in contention.
proof fn one_stays_in_front(candidates: [Candidate]) {
  claim (every each in candidates { is_out(each) }) or any front in candidates {
    is_in_contention(front, candidates) and every each in candidates {
      is_out(each)
        or is_in_contention(each, candidates)
        or rules.takes_precedence(front.name, each.name)
    }
  }

  remaining = candidates.filter(each => not is_out(each))
  if remaining.min_by(each => (each.name.ruling != :protected, each.name.published.latest))
      is some(front) {
    // Nothing that remains comes before it.
    prove every each in candidates {
      is_out(each) or not rules.takes_precedence(each.name, front.name)
    }

    // Only a name that comes before it could outrank or overshadow it.
    prove is_in_contention(front, candidates)
  }
}
