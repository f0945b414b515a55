// A slow, plain account of how a line is read under a meter. It imports nothing, and works on
// stress marks, so that it shares no mistake with the code.

// A meter is drawn as what may come before its first beat, and between two beats.
pub table Foot | leads: Str | between: Str | longest_weak_ending: Int {
  iambic       | "."        | "."          | 1
  trochaic     | ""         | "."          | 1
  anapestic    | ". .."     | ".."         | 2
  dactylic     | ""         | ".."         | 2
}

// Such as ".x.x.x", with an x for each beat. The shortest comes first.
pub fn Foot.drawings(self, beats: Int) -> List<Text> {
  @leads.split(' ').map(lead => lead + List.filled(beats, "x").join(@between))
}

// `way` is the position of the way to say the line that was scanned, and `marks` has each word's.
pub data Scan { way: Size, marks: List<Text>, length: Int, weak_ending: Int, words_off: Int }

fn scan(way: Size, words: [Text], pauses: [Bool], drawing: Str, foot: Foot) -> Scan? {
  line = words.join("").char_list()
  if line.size < drawing.size { return none }
  ending = line[drawing.size..]
  if not ending.is_empty()
      and (line[drawing.size - 1] != '/'
        or ending.has('/')
        or ending.size > foot.longest_weak_ending) {
    return none
  }

  var marks = List<Text>(), start = 0, words_off = 0
  for index, word in words {
    places: List<Int> = List.filled_by(word.char_count(), at => start + at)
    stressed = places.filter(at => line[at] == '/')
    is_off = not stressed.is_empty()
      and not stressed.any(at => drawing.get(at) == 'x')
      and not (word.starts_with("/") and (index == 0 or pauses[index]))
      and not (places.size == 1 and is_by_stress(line, start))
    marks.push(
      (places.map(at => {
        if line[at] == '/' {
          return if is_off { "!" } else { "/" }
        }

        if drawing.get(at) == 'x' and not is_by_stress(line, at) { "\\" } else { "˘" }
      })).join("")
    )

    if is_off { words_off += 1 }
    start += places.size
  }

  Scan { way, marks, length: drawing.size, weak_ending: ending.size, words_off }
}

fn is_by_stress(line: [Char], at: Int) -> Bool {
  line.get(at - 1) == '/' or line.get(at + 1) == '/'
}

// Takes every way to say a line, with the earlier words' usual ways first, and whether each word
// follows a pause. Returns all that fit with the fewest words off the beat, in order of preference.
pub fn best_scans(ways: [List<Text>], pauses: [Bool], foot: Foot, beats: Int) -> List<Scan> {
  var all = List<Scan>()
  for way, words in ways {
    all.append(foot.drawings(beats).filter_map(drawing => scan(way, words, pauses, drawing, foot)))
  }

  fewest = all.map(each => each.words_off).min()
  all.filter(each => fewest == each.words_off).sorted_by(each => each.weak_ending)
}
