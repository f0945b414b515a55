import system { FakeDisk }

with Fs, Disk, FileInfo, FileControl = FakeDisk.new()

// Random text is seldom a respelling, so these are put together from their parts.
type Onset = u8 where it < 5
type Vowel = u8 where it < 27
type Coda = u8 where it < 5
data Beat { onset: Onset, vowel: Vowel, coda: Coda, is_stressed: Bool }

fn Beat.respelling(self) -> Text {
  onset = ["", "y", "fy", "Str", "w"][@onset]
  coda = ["", "r", "h", "ngth", "CK"][@coda]
  letters = "{onset}{sound.vowels[@vowel].spelling}{coda}"
  if @is_stressed { letters.upper_ascii() } else { letters }
}

test "any correction is the same when it's loaded again" (
  word: Text,
  first: Beat,
  rest: List<Beat>,
) {
  hers = sound.parse_all(([first] + rest).map(beat => beat.respelling()).join("-") + ", LA")
  save("verse", [:correct("other", sound.parse_all("UTH-er"))])
  save("verse", [:correct(word, hers)])
  entry = lexicon.look_up(load("verse").corrections, word)
  expect entry == lexicon.Entry { source: :corrected, pronunciations: hers }
}

test "a correction that's forgotten stays forgotten" {
  save("verse", [
    :correct("toves", sound.parse_all("TUVZ")),
    :correct("wabe", sound.parse_all("WAYB")),
  ])
  save("verse", [:forget("Toves")])
  expect load("verse").corrections.keys() == ["wabe"]
}

test "a correction that was saved in another spelling holds, and can be forgotten" {
  io.make_folders("verse")
  io.save(file_in("verse"), `{"corrections":{"Oʼer":["OH-er"]}}`)
  expect lexicon.look_up(load("verse").corrections, "o'er").source is :corrected
  save("verse", [:forget("o’er")])
  expect load("verse") == Notebook {}
}
