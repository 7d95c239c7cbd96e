// Chooses the obsessions to draw, and gathers brief ones inside the longer ones that they belong
// to.
import ./obsessions { Obsession }

pub data Family { host: Obsession, guests: List<Obsession> = [] }

// Returns up to `limit` of them, strongest first.
pub fn strongest(obsessions: [Obsession], limit: Size) -> List<Obsession> {
  var ranked = obsessions.sorted_by(it => -strength(it))
  ranked.truncate(limit)
  ranked
}

// An obsession is stronger for being in more entries, and further above its usual share.
fn strength(obsession: Obsession) -> F64 {
  (inside, outside) = (obsession.burst.inside, obsession.burst.outside)
  overall = F64(inside.parts + outside.parts) / F64(inside.time + outside.time)
  F64(obsession.entries.size) * (inside.billionths() / overall).ln()
}

// A guest begins and ends within its host, and lasts for at most half as many entries.
spec fn is_brief_within(guest: Obsession, host: Obsession) -> Bool {
  (inner, outer) = (guest.burst.stretch, host.burst.stretch)
  outer.first <= inner.first
    and inner.last <= outer.last
    and 2 * (inner.last - inner.first + 1) <= outer.last - outer.first + 1
}

// Happening at the same time isn't enough. Over three quarters of the entries that mention a guest
// have to mention its host too.
spec fn keeps_company(guest: Obsession, host: Obsession) -> Bool {
  4 * guest.entries.count(entry => host.entries.has(entry)) > 3 * guest.entries.size
}

// Returns the longest family first.
pub fn families(obsessions: [Obsession]) -> List<Family> {
  claim every family in result {
    every guest in family.guests {
      is_brief_within(guest, family.host) and keeps_company(guest, family.host)
    }
  }

  claim result.sum(family => 1 + family.guests.size) == obsessions.size

  var gathered = List<Family>()
  for obsession in obsessions.sorted_by(it => -it.burst.stretch.length()) {
    match best_home(obsession, gathered) {
      some(at) => gathered[at].guests.push(obsession)
      none => gathered.push(Family { host: obsession })
    }
  }

  gathered
}

fn best_home(guest: Obsession, homes: [Family]) -> Size? {
  claim if result is some(at) {
    at < homes.size
      and is_brief_within(guest, homes[at].host)
      and keeps_company(guest, homes[at].host)
  }

  var best: Size? = none, most_shared = guest.entries.size * 3 / 4
  for at, family in homes {
    (inner, outer) = (guest.burst.stretch, family.host.burst.stretch)
    if not outer.covers(inner) or 2 * inner.length() > outer.length() { continue }
    shared = guest.entries.count(entry => family.host.entries.has(entry))
    if shared > most_shared { (best, most_shared) = (at, shared) }
  }

  best
}
