// Why the rules about vague dates give the same answers as trying every history.
part of histories

pub proof fn sure_winner_always_wins(name: Name, names: [Name]) {
  require rules.is_winner(name, names)
  claim always_wins(name, names)

  prove every history: History {
    if history.is_possible(names) { history.accepts(name) }
  } by {
    sure_rules_hold(history, names)
  }
}

pub proof fn disqualified_never_wins(name: Name, names: [Name]) {
  require rules.is_disqualified(name, names)
  claim not sometimes_wins(name, names)
}

pub proof fn overshadowed_never_wins(senior: Name, name: Name, names: [Name]) {
  require names.has(senior), senior.current_genus == name.current_genus
  require rules.overshadows(senior, name, names)
  claim not sometimes_wins(name, names)

  prove every history: History {
    if history.is_possible(names) { not history.accepts(name) }
  } by {
    // Whenever the name is usable, so is the senior one, which comes first.
    prove every a in history.events, b in history.events {
      if a.name == senior and b.name == name and history.can_use(b) {
        history.can_use(a) and not b.beats(a)
      }
    }
  }
}

// What the dates settle is so in every history.
proof fn sure_rules_hold(history: History, names: [Name]) {
  require history.is_possible(names)
  claim every event in history.events { names.has(event.name) }
  claim every name in names {
    any event in history.events { event.name == name }
  }

  claim every a in history.events, b in history.events {
    (not rules.takes_precedence(a.name, b.name) or (a.beats(b) and not b.beats(a)))
      and (not rules.must_yield(a.name, b.name) or b.displaces(a))
      and (not rules.is_safe_from(a.name, b.name) or not b.displaces(a))
  }
}

// The favorite appears as early as it can, and those that could stand in its way as late. The rest
// are early too, since all that they can do is displace its species' other names.
spec fn best_event_for(favorite: Name, names: [Name], at: Int) -> Event {
  name = names.get(at) else favorite
  if name == favorite {
    return Event { name, day: name.published.earliest, turn: names.size + at }
  }

  if name.species == favorite.species or rules.are_homonyms(favorite, name) {
    Event { name, day: name.published.latest, turn: 2 * names.size + at }
  } else {
    Event { name, day: name.published.earliest, turn: at }
  }
}

spec fn best_history_for(favorite: Name, names: [Name]) -> History {
  History { events: range_list(0, names.size).map(at => best_event_for(favorite, names, at)) }
}

proof fn best_history_is_possible(favorite: Name, names: [Name]) {
  claim best_history_for(favorite, names).is_possible(names)
}

pub proof fn contender_sometimes_wins(name: Name, names: [Name]) {
  require rules.may_win(name, names)
  claim sometimes_wins(name, names)

  history = best_history_for(name, names)
  best_history_is_possible(name, names)

  // Whatever the dates settle is so in this history too.
  sure_rules_hold(history, names)
  prove every event in history.events {
    if event.name == name { history.can_use(event) }
  }

  prove every other in history.events, rival in history.events {
    if other.name.species == name.species
        and other.name != name
        and not rules.is_safe_from(other.name, rival.name)
        and not rules.are_homonyms(name, rival.name) {
      rival.displaces(other)
    }
  }

  prove every event in history.events, other in history.events {
    if event.name == name
        and other.name.species == name.species
        and other.name != name
        and not rules.takes_precedence(other.name, name) {
      event.beats(other)
    }
  }

  prove history.accepts(name)
}

pub proof fn contender_sometimes_loses(name: Name, other: Name, names: [Name]) {
  require rules.may_win(other, names), other.species == name.species, other != name
  claim not always_wins(name, names)

  contender_sometimes_wins(other, names)

  // A history gives a species one name, so the one in which the other wins will do.
  prove every history: History {
    if history.is_possible(names) { not (history.accepts(name) and history.accepts(other)) }
  }
}

pub proof fn doubtful_sometimes_loses(name: Name, rival: Name, names: [Name]) {
  require names.has(rival), not rules.is_safe_from(name, rival)
  claim not always_wins(name, names)

  // The rival displaces it in the history that's best for the rival.
  best_history_is_possible(rival, names)
}
