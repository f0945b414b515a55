import system { FakeDisk }
import ./form_helpers { built_in_form }

with Fs, Disk, FileInfo, FileControl = FakeDisk.new()

test "the form goes on the first line, unless it's free verse" {
  haiku = built_in_form("haiku")
  expect Poem { text: "pond", shape: haiku }.contents() == "# form: haiku; 5 7 5\npond\n"
  expect Poem { text: "pond" }.contents() == "pond\n"
  expect parse("\u{feff}# form: Haiku\r\nold\r\npond") == Poem { text: "old\npond", shape: haiku }
}

test "a first line that isn't a form stays in the poem" {
  expect parse("# form: odd; five\npond\n") == Poem { text: "# form: odd; five\npond" }
}

test "a remark about the form stays in the poem" {
  text = "# form: a loose sonnet, after Keats\nday"
  expect parse(text) == Poem { text }
}

test "a space beside a built-in form's name doesn't hide its lengths" {
  expect parse("# form: haiku \npond").shape.slot(0).length == 5
}

type Remark = Text where not it.bytes.any(byte => byte is ';' | '\r' | '\n')

test "a first line that defines nothing gives a built-in form, or else stays" (remark: Remark) {
  known = built_in_form(each("free verse", "Petrarchan sonnet", "haiku"))
  text = "{header}{each("", " ")}{each("", known.name.upper_ascii())}{remark}\npond"
  if text.lines()[0][header.size..].trim().equals_no_case_ascii(known.name) {
    expect parse(text) == Poem { text: "pond", shape: known }
  } else {
    expect parse(text) == Poem { text } or form.built_in.has(parse(text).shape)
  }
}

test "a poem keeps a form of her own, even one that asks nothing" (name: Text, repeats: Bool) {
  shape = form.define_own(name, each("", "5"), each("", "AA"), repeats) catch _ { return }
  poem = Poem { text: "pond", shape }
  expect parse(poem.contents()) == poem
}

// The editor turns each CR into a line break, so a poem never has one.
test "a poem reads back as it was saved" (text: Text) {
  start = each("", "# form: haiku\n", "\u{feff}")
  shape = built_in_form(each("free verse", "sonnet", "ballad"))
  poem = Poem { text: start + text.replace("\r", "\n"), shape }
  expect parse(poem.contents()) == poem
}

test "someone else's change isn't overwritten unless she asks" {
  var file = open("poem")
  io.save("poem", "theirs")
  expect file.save("poem", Poem { text: "mine" }) fails Conflict {}
  expect io.read_text("poem") == "theirs"
  file.save("poem", Poem { text: "mine" }, may_overwrite: true)
  expect io.read_text("poem") == "mine\n"
}

test "a save that fails partway isn't taken for someone else's" {
  var file = open("poem")
  file.save("poem", Poem { text: "one" })
  Fs.failing_changes = [each(0..10)]
  file.save("poem", Poem { text: "two" }) catch io.Error(_) {}
  Fs.failing_changes = []
  file.save("poem", Poem { text: "three" })
  expect open("poem").saved.text == "three"
}

test "a power cut leaves the old poem or the new one" {
  var file = open("poem")
  file.save("poem", Poem { text: "old" })
  Disk.power_loss_after = each(0..10)
  file.save("poem", Poem { text: "new" }) catch io.Error(_) {}
  Disk.restart(each(0..10))
  found = open("poem").saved.text
  expect found == "new" or found == file.saved.text
}
