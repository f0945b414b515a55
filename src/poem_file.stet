// A poem's file. It's plain text, and its first line may give the form, as in "# form: haiku; 5 7
// 5".
import io
import ./form { Form }

const header = "# form: "

pub data Poem { text: Text = "", shape: Form = form.free_verse }

fn parse(contents: Str) -> Poem {
  unix = contents.trim_prefix("\u{feff}").replace("\r\n", "\n").replace("\r", "\n")
  text = unix.trim_suffix("\n")
  (first, rest) = text.cut('\n')
  definition = first.strip_prefix(header) else return Poem { text }
  shape = read_form(definition) else return Poem { text }
  Poem { text: rest else "", shape }
}

// With no semicolon, it's the name of a built-in form, or else just a remark.
fn read_form(definition: Str) -> Form? {
  if definition.has(';') { Form.read(definition) } else { form.built_in_named(definition.trim()) }
}

pub fn Poem.contents(self) -> Text {
  plain = "{@text}\n"
  if parse(plain) == self { return plain }

  // A form of her own that asks nothing is only a name, which would pass for a remark.
  end = if read_form("{@shape}") is none { ";" } else { "" }
  "{header}{@shape}{end}\n{plain}"
}

// What we know of the file. `saved` is the poem that it holds, and `seen` is its exact bytes. A
// save that fails may still have replaced the file, so the bytes that were `attempted` are ours
// too. It `is_hers` once she has saved it or asked to. Until then, others are free to change it.
pub type PoemFile {
  pub readonly saved: Poem = Poem {},
  is_hers: Bool = false,
  seen: List<u8> = [],
  attempted: List<u8>? = none,
}

// Something else has written to the file since we did.
pub data Conflict {}

pub Conflict is Shown {
  fn text(self) -> LogLine { "something else changed its file" }
}

// A missing file is an empty poem, and isn't created until there's something to save.
pub fn open(path: Path) -> PoemFile {
  seen = io.read(path) catch io.Error { reason: :missing, .. } { return PoemFile {} }
  PoemFile { saved: decode(path, seen), seen }
}

// Unlike `open`, this fails if the file is missing.
pub fn load(path: Path) -> Poem { decode(path, io.read(path)) }

fn decode(path: Path, bytes: [u8]) -> Poem {
  parse(bytes.utf8() else fail io.error(path, :not_utf8))
}

pub fn PoemFile.make_hers(edit self) { @is_hers = true }

pub fn PoemFile.is_saved(self, path: Path, text: Str, shape: Form) -> Bool {
  @attempted is none
    and @saved.text == text
    and @saved.shape == shape
    and (not @is_hers or @is_untouched(path))
}

// A file that can't be read can't be counted on. The save that follows says what's wrong with it.
fn PoemFile.is_untouched(self, path: Path) -> Bool {
  found = io.read(path) catch e { return e.reason is :missing and @seen.is_empty() }
  found == @seen
}

pub fn PoemFile.save(edit self, path: Path, take poem: Poem, may_overwrite: Bool = false) {
  contents = poem.contents().into_bytes()
  io.update(path, wait: 1s, found => {
    if found is some(bytes) {
      is_ours = bytes == @seen or (@attempted is some(ours) and bytes == ours)
      if not is_ours and not may_overwrite { fail Conflict {} }
      @seen = copy bytes
    }

    @attempted = contents
    contents
  })

  self = PoemFile { saved: poem, is_hers: true, seen: contents }
}
