import ./lexicon

// The words that are off the beat, if each is said in its usual way.
fn off(line: Str, meter: Meter, length: Int) -> List<Text> {
  words = lexicon.words_in(Map(), line)
  reading = words.map(word => word.entry.pronunciations[0])
  var found = List<Text>()
  for at, is_found in Beats { meter, length }.words_off(words, reading) {
    if is_found { found.push(line[words[at].start..words[at].end]) }
  }

  found
}

fn drawn(meter: Meter, length: Int) -> Text {
  List.filled_by(10, at => if Beats { meter, length }.fall_on(at) { "/" } else { "." }).join("")
}

test "the beats fall as each meter says, and none comes after the last" {
  expect drawn(:iambic, 6) == "./././...."
  expect drawn(:trochaic, 7) == "/./././..."
  expect drawn(:anapestic, 8) == "./../../.." and drawn(:anapestic, 9) == "../../../."
  expect drawn(:dactylic, 4) == "/../......"
}

test "a word is off the beat if none of its stresses is on one" {
  expect off("Only the moon is awake in the night", :iambic, 10) == ["awake"]
  expect off("in the moonlight", :iambic, 4) == [] and off("and of the in", :iambic, 4) == []
}

test "a word that begins with a stress may open the line, or follow a pause" {
  expect off("The night is dark and cold, nothing is here", :iambic, 10) == []
  expect off("The night is dark and cold nothing is here", :iambic, 10) == ["nothing"]
  expect off("awake the", :trochaic, 3) == ["awake"]
  expect off("night and, awake the", :trochaic, 5) == ["awake"]
}

test "a word of one syllable may stand next to a stress, on either side" {
  expect off("the bird sat on", :iambic, 4) == [] and off("in the cold sea", :iambic, 4) == []
  expect off("in the cold and", :iambic, 4) == ["cold"]
}
