fn measured(text: Str, target: Int?) -> Line { Line(lexicon.words_in(Map(), text), target) }

fn readings(line: Line) -> List<Text> {
  line.rhyme_choices().map(each => sound.format_all(each.reading))
}

test "a line fits by whichever reading has the count" {
  count = each(8, 9)
  line = measured("Some say the world will end in fire", count)
  expect line.fits() and line.count() == count
}

test "a line that can't fit has its usual count" {
  line = measured("Some say the world will end in fire", each(7, 10))
  expect not line.fits() and line.count() == 9
  expect not measured("fire", none).fits()
}

test "one guessed word makes the count a guess" {
  expect measured("the slithy fire", 5).has_guess() and not measured("the fire", 5).has_guess()
}

test "a last word offers each of its rhymes once" {
  expect readings(measured("the wind", 2)) == ["thuh, WIND", "thuh, WYND"]
  expect readings(measured("the fire", none)) == ["thuh, FY-er"]
}

test "a rhyme is offered only if the line still fits with it" {
  expect readings(measured("my beloved", 3)) == ["my, bi-LUVD"]
  expect readings(measured("fire beloved", 4)) == ["FY-er, bi-LUVD", "FYR, bi-LUV-id"]
}
