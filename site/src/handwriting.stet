// When the quill draws each stroke, and where it is at any moment. Times are in seconds.
import ./ink { Point, Stroke }
import ./layout { Mark }

const hop_time = 0.14
const pixels_a_second = 420.0
const longest_sitting = 7.0

// The quill sets out for a stroke, lands at its beginning and lifts from its end.
pub data Turn { id: Text, stroke: Stroke, sets_out: F64, lands: F64, lifts: F64 }

// A crowded sheet is drawn faster, so that nobody waits long.
pub fn plan(marks: [Mark]) -> List<Turn> {
  pace = min(1.0, longest_sitting / marks.sum(mark => hop_time + drawing_time(mark.stroke)))
  var turns = List<Turn>()
  for mark in marks {
    sets_out = turns.last()?.lifts else 0.0
    lands = sets_out + hop_time * pace
    lifts = lands + drawing_time(mark.stroke) * pace
    turns.push(Turn { id: mark.obsession.id(), stroke: mark.stroke, sets_out, lands, lifts })
  }

  turns
}

fn drawing_time(stroke: Stroke) -> F64 { 0.08 + (stroke.right - stroke.left) / pixels_a_second }

// Returns how much of the stroke is on the paper, from 0 to 1.
pub fn Turn.drawn(self, now: F64) -> F64 { ((now - @lands) / (@lifts - @lands)).clamp(0.0, 1.0) }

// Returns where the nib is. Between strokes, it hops through the air.
pub fn nib(turns: [Turn], now: F64) -> Point? {
  at = turns.find_where(turn => now < turn.lifts) else return turns.last()?.stroke.along(1.0)
  turn = turns[at]
  if now >= turn.lands or at == 0 { return turn.stroke.along(turn.drawn(now)) }
  (from, to) = (turns[at - 1].stroke.along(1.0), turn.stroke.along(0.0))
  gone = (now - turn.sets_out) / (turn.lands - turn.sets_out)
  height = 70.0 * gone * (1.0 - gone)
  Point { x: from.x + (to.x - from.x) * gone, y: from.y + (to.y - from.y) * gone - height }
}
