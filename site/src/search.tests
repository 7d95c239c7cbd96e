// In a picture, each character is an entry of 100 words, and a digit says how many are the word.
fn found(picture: Str) -> List<(Int, Int)> {
  var mentions = List<Mention>()
  for entry, mark in picture.bytes {
    if mark.to_digit(10) is some(uses) {
      mentions.push(Mention { entry, parts: Int(uses) * 10_000_000, tally: Int(uses) * 100 })
    }
  }

  whole = Stretch { first: 0, last: picture.size - 1 }
  stretches = propose(:burst, mentions, whole, daily(picture.size))
  stretches.map(stretch => (Int(stretch.first), Int(stretch.last)))
}

fn daily(entries: Int) -> Backdrop {
  Backdrop(List.filled(entries, Size(100)), List.filled(entries, Weight(2)))
}

fn quiet(entries: Int) -> Text { ".".repeat(entries) }

test "a burst is found from its first mention to its last" {
  expect found("{quiet(20)}12.321{quiet(20)}") == [(20, 25)]
  expect found("1231{quiet(40)}") == [(0, 3)]
  expect found("{quiet(40)}1231") == [(40, 43)]
}

test "a diary of a few weeks can have a burst, and one of ten entries is too short to tell" {
  expect found("..1221{quiet(15)}") == [(2, 5)]
  expect found("..2222....") == []
}

test "a word that's in every entry can still burst" {
  expect found("{"1".repeat(40)}9999999999{"1".repeat(40)}") == [(40, 49)]
}

test "a stray mention isn't taken for the beginning" {
  expect found("{quiet(100)}1{quiet(15)}222222{quiet(400)}") == [(116, 121)]
}

test "a long obsession keeps its thin ends" {
  picture = "{quiet(60)}1..1..1..{"3.".repeat(20)}3..1..1{quiet(60)}"
  expect found(picture) == [(60, 115)]
}

test "a word that comes back has a burst each time" {
  expect found("{quiet(50)}11211211{quiet(60)}21111112{quiet(50)}") == [(50, 57), (118, 125)]
}

test "an even scattering is no burst" { expect found("1....".repeat(40)) == [] }

test "two neighboring mentions in a long diary are a coincidence" {
  expect found("{quiet(500)}91{quiet(500)}") == []
}

test "one extraordinary entry doesn't make a burst of its ordinary neighbors" {
  mentions = List.filled_by(100, at => Mention { entry: at * 10, parts: 1, tally: 1 })
  blip = [
    Mention { entry: 991, parts: 1, tally: 1 },
    Mention { entry: 992, parts: 1, tally: 1 },
    Mention { entry: 993, parts: 300, tally: 300 },
  ]
  expect propose(:burst, mentions + blip, Stretch { first: 0, last: 999 }, daily(1000)) == []
}

type Digit = Int where 0 <= it <= 3

test "stretches are in order and apart" (uses: List<Digit>) {
  times = each(1, 5)
  picture =
    uses.map(count => (if count == 0 { quiet(9) } else { "{count}" }).repeat(times)).join("")
  stretches = found(picture + quiet(20 * times))
  for at in 1..stretches.size { expect stretches[at - 1].1 < stretches[at].0 }
}
