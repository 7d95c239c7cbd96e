// How a burst rises and falls, and where it peaks.
import ./bursts { Stretch }
import ./shares { Share, as_fraction }

// A stroke needs no more readings than this to look smooth.
const most_steps = 60

// A word's share of the writing around one entry.
pub data Reading { entry: Size, share: F64 }

// Returns readings from the stretch's first entry to its last.
pub fn readings(trail: [Share], stretch: Stretch) -> List<Reading> {
  claim result.size >= 2
  claim result[0].entry == stretch.first and result[result.size - 1].entry == stretch.last
  claim every reading in result { stretch.first <= reading.entry <= stretch.last }

  distance = stretch.last - stretch.first
  steps = Int(distance).clamp(1, most_steps)
  most = ceiling(trail, stretch)
  List.filled_by(steps + 1, step => {
    entry = stretch.first + distance * step / steps
    Reading { entry, share: share_around(trail, entry, reach(stretch), most) }
  })
}

// How many entries on each side count as "around" one. A brief burst isn't smoothed at all.
fn reach(stretch: Stretch) -> Int { min(stretch.length() / 8, 4 + stretch.length() / 20) }

// A one-line entry gives its words huge shares. To keep it from being a spike, the highest
// twentieth of the stretch's shares are leveled off at this one.
fn ceiling(trail: [Share], stretch: Stretch) -> Size {
  used = trail[stretch.first..stretch.last + 1].filter(share => share.uses > 0)
  used.map(share => share.parts()).sorted()[used.size - 1 - used.size / 20]
}

// Nearer entries count for more.
fn share_around(trail: [Share], entry: Int, reach: Int, most: Size) -> F64 {
  var parts = 0, weights = 0
  for at in max(0, entry - reach)..min(trail.size, entry + reach + 1) {
    weight = reach + 1 - (at - entry).abs()
    parts += weight * min(trail[at].parts(), most)
    weights += weight
  }

  as_fraction(F64(parts) / F64(weights))
}

// The peak is the entry that gives the word its largest share, around the highest reading. Looking
// only there keeps one very short entry, in a thin part of the burst, from being its peak.
pub fn peak(trail: [Share], stretch: Stretch, readings: [Reading]) -> Size {
  claim stretch.first <= result <= stretch.last and trail[result].uses > 0

  var crest = readings[0]
  for reading in readings {
    if reading.share > crest.share { crest = reading }
  }

  var best: Size? = none
  for at in stretch.first..=stretch.last {
    if (Int(at) - crest.entry).abs() > reach(stretch) or trail[at].uses == 0 { continue }
    if best is some(rival) and trail[rival].parts() >= trail[at].parts() { continue }
    best = at
  }

  best else panic("the highest reading has a mention within reach")
}
