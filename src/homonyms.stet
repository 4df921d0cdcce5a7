// Decides which names are usable, by comparing each with the names of other species.
import ./names { Name }
import ./rules

pub type Standing =
  | usable
  | doubtful(Name)  // It may or may not lose to this homonym, and the dates can't say.
  | homonym(Name)   // It loses to this homonym.
  | suppressed

pub data Candidate { name: Name, standing: Standing }

pub fn Candidate.is_usable(self) -> Bool { @standing is :usable }

pub spec fn Standing.is_true_of(self, name: Name, names: [Name]) -> Bool {
  match self {
    :usable => rules.is_usable(name, names)
    :suppressed => name.ruling == :suppressed
    :homonym(rival) => names.has(rival) and rules.must_yield(name, rival)
    :doubtful(rival) => names.has(rival)
      and not rules.is_safe_from(name, rival)
      and not rules.is_disqualified(name, names)
      and every other in names {
        if rival.current_genus == name.current_genus and other.current_genus != name.current_genus {
          rules.is_safe_from(name, other)
        }
      }
  }
}

pub fn assess(names: [Name]) -> List<Candidate> {
  claim result.map(each => each.name) == names
  claim every each in result { each.standing.is_true_of(each.name, names) }

  by_original = names.group_by(name => (name.original_genus, name.epithet_key()))
  by_current = names.group_by(name => (name.current_genus, name.epithet_key()))
  prove every key, group in by_original, rival in group {
    key == (rival.original_genus, rival.epithet_key())
  }

  prove every key, group in by_current, rival in group {
    key == (rival.current_genus, rival.epithet_key())
  }

  prove every rival in names {
    by_original.get((rival.original_genus, rival.epithet_key())) is some(group) and group.has(rival)
  }

  prove every rival in names {
    by_current.get((rival.current_genus, rival.epithet_key())) is some(group) and group.has(rival)
  }

  names.map(name => {
    epithet = name.epithet_key()
    primary = by_original.get((name.original_genus, epithet)) else panic("it was grouped")
    secondary = by_current.get((name.current_genus, epithet)) else panic("it was grouped")
    found = standing(name, primary, secondary)
    proof only_homonyms_matter(found, name, primary + secondary, names)
    Candidate { name, standing: found }
  })
}

// `primary` holds the identical names from its original genus, and `secondary` from its current
// one.
fn standing(name: Name, primary: [Name], secondary: [Name]) -> Standing {
  proved require every rival in primary {
    rules.share_epithet(rival, name) and rival.original_genus == name.original_genus
  }

  proved require every rival in secondary {
    rules.share_epithet(rival, name) and rival.current_genus == name.current_genus
  }

  proved require every rival in primary {
    if rival.current_genus == name.current_genus { secondary.has(rival) }
  }

  claim result.is_true_of(name, primary + secondary)

  if name.is_suppressed() { return :suppressed }

  winner = primary.first_where(rival => surely_displaces(rival, name))
    else secondary.first_where(rival => surely_displaces(rival, name))
  if winner is some(rival) { return :homonym(rival) }

  // A threat from another genus is named first. Those in the name's own genus are common to all of
  // its species' identical names, so `priority` can tell from this one whether they share them all.
  threat = primary.first_where(
    rival => rival.current_genus != name.current_genus and may_displace(rival, name)
  ) else secondary.first_where(rival => may_displace(rival, name))
  if threat is some(rival) { :doubtful(rival) } else { :usable }
}

// These three are asked only about identical names that share a genus. A protected name displaces
// an older one only if both sit in one genus now, where they can't both be used.
fn surely_displaces(rival: Name, name: Name) -> Bool {
  if not can_threaten(rival, name) { return false }
  if not name.is_protected() and rival.published.is_surely_before(name.published) { return true }
  rival.surely_outranks(name) and rival.current_genus == name.current_genus
}

fn may_displace(rival: Name, name: Name) -> Bool {
  if not can_threaten(rival, name) { return false }
  if rival.current_genus == name.current_genus { return not name.surely_outranks(rival) }
  not name.is_protected() and not name.published.is_surely_before(rival.published)
}

fn can_threaten(rival: Name, name: Name) -> Bool {
  rival.species != name.species and not rival.is_suppressed()
}

proof fn only_homonyms_matter(found: Standing, name: Name, rivals: [Name], names: [Name]) {
  require every rival in rivals { names.has(rival) }
  require every rival in names {
    if rules.are_homonyms(name, rival) { rivals.has(rival) }
  }

  require found.is_true_of(name, rivals)
  claim found.is_true_of(name, names)
}
