// Writes a copy of the diary, which reads back as the same entries when it's pasted.
import ./copy_marks
import ./dates { Order }
import ./diary { Passage }
import ./pasting

// Writes passages as `pasting.read` reads them, in either order. One that has a line which would be
// taken for a heading is quoted.
pub fn write(passages: [Passage]) -> Text {
  var text = ""
  for passage in passages {
    usual = "{passage.date}\n{passage.text}\n\n"
    reads_back = Order.all.all(order => pasting.read(usual, order).passages == [passage])
    text.add(if reads_back { usual } else { copy_marks.quoted(passage) })
  }

  text
}
