// The rules of naming for someone who knew just when each name appeared, and so had no doubts. The
// checklist's claims are held against every such history. None of this runs.
import time { Date }
import ./names { Name }
import ./rules

part proofs/histories

// `turn` orders the names that appeared on one day.
pub spec data Event { name: Name, day: Date, turn: Int }
pub spec data History { events: [Event] }

pub spec fn Event.is_before(self, other: Event) -> Bool {
  @day < other.day or (@day == other.day and @turn < other.turn)
}

pub spec fn Event.beats(self, other: Event) -> Bool {
  if (@name.ruling == :protected) == (other.name.ruling == :protected) {
    @is_before(other)
  } else {
    @name.ruling == :protected
  }
}

pub spec fn Event.displaces(self, other: Event) -> Bool {
  rules.are_homonyms(other.name, @name)
    and @name.ruling != :suppressed
    and ((other.name.ruling != :protected and @is_before(other))
      or (@name.current_genus == other.name.current_genus and @beats(other)))
}

// Each name appears once, on a day that its date allows, and no two at the same moment.
pub spec fn History.is_possible(self, names: [Name]) -> Bool {
  @events.map(event => event.name) == names
    and (every event in @events { event.name.published.allows(event.day) })
    and every a in @events, b in @events { a == b or a.is_before(b) or b.is_before(a) }
}

pub spec fn History.can_use(self, event: Event) -> Bool {
  event.name.ruling != :suppressed and every rival in @events { not rival.displaces(event) }
}

pub spec fn History.accepts(self, name: Name) -> Bool {
  any event in @events {
    event.name == name and @can_use(event) and every other in @events {
      if other.name.species == name.species and other.name != name and @can_use(other) {
        event.beats(other)
      }
    }
  }
}

pub spec fn sometimes_wins(name: Name, names: [Name]) -> Bool {
  opaque
  any history: History { history.is_possible(names) and history.accepts(name) }
}

pub spec fn always_wins(name: Name, names: [Name]) -> Bool {
  opaque
  every history: History {
    if history.is_possible(names) { history.accepts(name) }
  }
}
