fn split(text: Str) -> List<Text> { spans(text).map(span => Text(text[span.start..span.end])) }

expect split(" \n") == []

expect split("  Rain.  Again! Why? no idea. so tired ")
  == ["Rain.", "Again!", "Why? no idea.", "so tired"]

expect split("Saw Dr. Rao and M. at 3.30 p.m. today. So did I. Yes.").size == 3
expect split("“Why?” she asked. “Go.” I went.") == ["“Why?” she asked.", "“Go.”", "I went."]
expect split("Eggs\nMilk\r\n\r\nBread") == ["Eggs", "Milk", "Bread"]

test "a stop that's no title's or initial's still ends a sentence" {
  first = each("It was I.", "“It rained.”", "See example.com.")
  expect split("{first} Tom agreed.") == [first, "Tom agreed."]
}

test "a sentence goes on over a line that an editor wrapped" {
  line = "We walked the whole way along the river as far as the second"
  expect split("{line}\nbridge. Home.") == ["{line}\nbridge.", "Home."]
  expect split("{line}\n- eggs") == [line, "- eggs"]
}

test "the sentences have all of a text's words" (text: Text) {
  expect split(text).flat_map(sentence => words.keys(sentence)) == words.keys(text)
}
