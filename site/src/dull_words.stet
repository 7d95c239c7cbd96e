// These words count toward the length of an entry, but are never obsessions themselves.
import unicode

const grammar = """
  about above after again against ago all almost also always am an and another any anything are
  aren't around as at away back be because been before being below between both but by came can
  can't cannot come could couldn't did didn't do does doesn't doing don't done down during each
  either else enough even ever every few for from get gets getting go goes going gone got had hadn't
  has hasn't have haven't having he he'd he'll her here hers herself him himself his how i'd i'll
  i'm i've if in into is isn't it its itself just let like made make many me might mine more most
  much must my myself neither never no nor not nothing now of off on once one only onto or other our
  ours ourselves out over own quite rather really said same say says shall she she'd she'll should
  shouldn't since so some something still such than that the their theirs them themselves then there
  these they they'd they'll they're they've thing things this those though through till to too under
  until up upon us very was wasn't we we'd we'll we're we've went were weren't what when where
  whether which while who whom whose why with without won't would wouldn't yes yet you you'd you'll
  you're you've your yours yourself
  """

// Every December is full of "December", which tells the diarist nothing. April, May and June
// aren't here, and nor is Will above, since each may be somebody's name.
const calendar = """
  today tonight tomorrow yesterday monday tuesday wednesday thursday friday saturday sunday
  january february march july august september october november december pm
  """

const listed = Set.of("{grammar} {calendar}".words().list().map(word => Text(word)))

// Single letters and numbers, such as "2019" or "3rd", are dull too.
pub fn is_dull(word: Str) -> Bool {
  var rest = word
  first = rest.next_char() else return true
  word.size == 1 or unicode.is_digit(first) or listed.has(word)
}

expect ["the", "didn't", "december", "x", "2019", "3rd"].all(word => is_dull(word))
expect not ["marta", "bees", "june", "will", "猫"].any(word => is_dull(word))
