// These tests run the real main on a fake terminal. Time is simulated, so waiting takes no time.
import sockets { FakeSignals }
import system { FakeDisk, FakeEnv, FakeLog, FakeStdin, FakeStdout }
import unix { FakeTerminal }
import ./form_helpers { pick_form }
import ./keyboard { correct_to, ctrl_c, ctrl_f, ctrl_q, ctrl_z, to_each_screen }
import ./read_back { margins }
import ./sound

with Env = FakeEnv { vars: Map.of_pairs([("XDG_DATA_HOME", "/data")]), arguments: ["poem.txt"] },
  Fs, Disk, FileInfo, FileControl = FakeDisk.new(),
  Log = FakeLog.new(),
  Signals = FakeSignals.new(),
  Stdin = FakeStdin { input: [], stays_open: true },
  Stdout, Console = FakeStdout.new(),
  Terminal = FakeTerminal.new()

// What a program sends as it gives the screen back to the shell.
const leave_screen = "\x1b[?1049l"

test "Ctrl-Q quits, and the terminal is put back" {
  // If the key were lost, the program would rightly keep running.
  run_as_written()
  Stdin.after(1s, "fire")
  Stdin.after(2s, ctrl_q)
  expect main() == 0 and Terminal.mode is :normal
  expect Stdout.out.contains("fire")
}

test "Ctrl-C isn't a success" {
  run_as_written()
  Stdin.after(1s, ctrl_c)
  expect main() == 130
}

test "the terminal is put back after SIGTERM" {
  run_as_written()  // If the signal were lost, the program would rightly keep running.
  Signals.after(1s, :term)
  _ = main()
  expect Terminal.mode is :normal and Signals.exit_signal == :term
}

test "it says so if there's no terminal" {
  Terminal.attached = false
  expect main() == 1 and Log.lines.any(line => line.contains("can't use the terminal"))
}

test "with nowhere to look for the notebook, neither the editor nor --print starts" {
  run_as_written()
  Env.vars = Map()
  if each(false, true) { Env.arguments = ["--print", "poem.txt"] }
  Fs.files["poem.txt"] = copy "day".bytes
  expect main() == 2 and Stdout.out.is_empty()
  expect Log.lines == ["verse: HOME: it isn't set"]
}

test "the poem is saved however the program ends" {
  run_as_written()
  Stdin.after(1200ms, "night")
  match each(0..3) {
    0 => Stdin.after(1300ms, ctrl_q)
    1 => Stdin.after(1300ms, ctrl_c)
    else => Signals.after(1300ms, :hup)
  }

  _ = main()
  expect Fs.files["poem.txt"] == "night\n"
}

test "a poem that's only read isn't rewritten" {
  run_as_written()
  Fs.files["poem.txt"] = copy "old\r\npond".bytes
  Stdin.after(3s, ctrl_q)
  expect main() == 0 and Fs.files["poem.txt"] == "old\r\npond"
}

test "a poem that can't be saved is printed at the end" {
  run_as_written()
  Fs.free_bytes = 0
  Stdin.after(1s, "my only copy")
  Stdin.after(3s, ctrl_q)
  expect main() == 1
  expect Stdout.out.contains("isn't saved") and Stdout.out.ends_with("my only copy\n")
}

test "a file that isn't text is left alone" {
  run_as_written()
  Fs.files["poem.txt"] = [0xff]
  expect main() == 1 and Fs.files["poem.txt"] == [0xff]
}

test "a correction that can't be saved is printed at the end" {
  run_as_written()
  Fs.files["poem.txt"] = copy "toves".bytes
  Fs.free_bytes = 0
  Stdin.after(1s, correct_to("TUVZ"))
  Stdin.after(3s, ctrl_q)
  expect main() == 1 and Stdout.out.ends_with("toves: TUVZ\n")
}

test "a damaged notebook is reported, and left alone" {
  run_as_written()
  damaged = each("shopping", `{"corrections":{"a":[]}}`, `{"corrections":{"a":["FIRE"]}}`)
  Fs.files["/data/verse/notebook.json"] = copy damaged.bytes
  expect main() == 1 and Log.lines.any(line => line.contains("is damaged"))
  expect Fs.files["/data/verse/notebook.json"] == damaged
}

test "wherever the disk starts to fail, each piece of work is either saved or printed" {
  run_as_written()
  first = each(0..40)
  Fs.failing_changes = List.filled_by(each(1, 200), count => first + count)
  Stdin.after(500ms, "toves{correct_to("TUVZ")}")
  Stdin.after(1500ms, " and{ctrl_f}nstep\t2 1\r")
  Stdin.after(2500ms, " wabe{ctrl_q}")
  code = main()

  // The last choice is past all of the changes, so each of them has had its turn.
  if first == 39 { expect code == 0 }

  book = notebook.load("/data/verse")
  printed = if code == 1 { Stdout.out.utf8_lossy() } else { "" }
  expect book.corrections.has("toves") or printed.contains("toves: TUVZ\n")

  // The poem's first line ends as the form does.
  expect book.forms.size == 1 or printed.replace("# form: step", "").contains("step; 2 1\n")

  poem = "# form: step; 2 1\ntoves and wabe\n"
  expect (Fs.files.get("poem.txt") is some(saved) and saved == poem) or printed.ends_with(poem)
}

test "Ctrl-Z in a correction doesn't drop her into the shell" {
  run_as_written()
  Stdin.after(1s, "toves\tx")
  Stdin.after(2s, ctrl_z)
  Stdin.after(3s, ctrl_q)
  expect main() == 0 and Stdout.out.utf8_lossy().count(leave_screen) == 1
}

test "no control key but Ctrl-C and Ctrl-Q leaves the editor, from any screen" {
  run_as_written()
  Stdin.after(1s, "toves" + each(to_each_screen))
  Stdin.after(2s, "{Char(u8(each(0..32)))}".replace(ctrl_c, "").replace(ctrl_q, ""))
  Signals.after(3s, :term)
  _ = main()
  expect Signals.exit_signal == :term and Stdout.out.utf8_lossy().count(leave_screen) == 1
}

test "a saved form with one length holds for every line, and isn't rewritten" {
  run_as_written()
  saved = "# form: tens; 10\nday\nway\nnight\n"
  Fs.files["poem.txt"] = copy saved.bytes
  Stdin.after(3s, ctrl_q)
  expect main() == 0 and Fs.files["poem.txt"] == saved
  expect Stdout.out.utf8_lossy().count("1/10") == 3
}

const hamlet = "To be, or not to be, that is the question\n"

test "a poem that was saved with a count of syllables keeps it" {
  run_as_written()
  saved = "# form: sonnet; 10; ABAB CDCD EFEF GG\n{hamlet}"
  Fs.files["poem.txt"] = copy saved.bytes
  Stdin.after(3s, ctrl_q)
  expect main() == 0 and Fs.files["poem.txt"] == saved
  expect Stdout.out.contains("11/10") and not Stdout.out.contains("\\")
}

test "a poem has the sonnet's meter once that's picked again" {
  run_as_written()
  Fs.files["poem.txt"] = copy "# form: sonnet; 10; ABAB CDCD EFEF GG\n{hamlet}".bytes
  Stdin.after(1s, pick_form("sonnet"))
  Stdin.after(3s, ctrl_q)
  expect main() == 0 and Stdout.out.contains("10+1/10")
  expect Fs.files["poem.txt"] == "# form: sonnet; iambic 5; ABAB CDCD EFEF GG\n{hamlet}"
}

test "a poem opens with its meter, whether its form is defined or only named" {
  run_as_written()
  shape = each("sonnet; iambic 5; ABAB CDCD EFEF GG", "blank verse")
  Fs.files["poem.txt"] = copy "# form: {shape}\n{hamlet}".bytes
  Stdin.after(3s, ctrl_q)
  expect main() == 0 and Stdout.out.contains("10+1/10")
}

test "a form with a meter is there for another poem the next time" {
  run_as_written()
  Stdin.after(1s, "{ctrl_f}nhymn\tIambic 4 3\tABAB\r{ctrl_q}")
  expect main() == 0

  Env.arguments = ["other.txt"]
  Stdin.after(5s, "day{pick_form("hymn", others: ["hymn"])}{ctrl_q}")
  expect main() == 0 and Fs.files["other.txt"] == "# form: hymn; iambic 4 3; ABAB\nday\n"
}

// Runs `verse --print poem.txt` with no terminal, and checks that it tried no change to the disk.
fn run_print() -> u8 {
  Env.arguments = ["--print", "poem.txt"]
  Terminal.attached = false
  Stdout.out = []
  (files, folders, changes) = (Fs.files, Fs.folders, Fs.changes_tried)
  code = main()
  expect Fs.files == files and Fs.folders == folders and Fs.changes_tried == changes
  code
}

fn printed(contents: Str) -> Text {
  run_as_written()
  Fs.files["poem.txt"] = copy contents.bytes
  expect run_print() == 0 and Log.lines.is_empty()
  Stdout.out.utf8_lossy()
}

test "a poem is printed by its saved form, whatever its line ends, and with no notebook" {
  poem = "# form: blank verse\n{hamlet}Only the moon is awake in the night\n"
  expect printed(poem.replace("\n", each("\n", "\r\n"))) == """
    blank verse · 2 lines · 2 fit · 1 off the beat
                    │  ˘  \\  ˘   /   ˘  \\    ˘  \\    ˘   /  ˘
    ✓ 10+1/10  A    │ To be, or not to be, that is the question
                    │ /  ˘   ˘  /   ˘  ˘ !   ˘    ˘  /
    ✓!  10/10  B    │ Only the moon is awake in the night

    """
  expect not io.exists("/data")
}

test "a poem is printed with the corrections that she made in the editor" {
  run_as_written()
  Stdin.after(1s, "Nantucket{correct_to("nan-TUK-it")}{ctrl_q}")
  expect main() == 0
  expect printed("# form: limerick\nThere once was a man from Nantucket\n") == """
    limerick · 1 of 5 lines · 1 fit
                   │   /   /     ˘  ˘  /    ˘   ˘  /  ˘
    ✓ 8+1/8   A    │ There once was a man from Nantucket

    """
}

test "printed lines rhyme as they're read" {
  expect printed("# form: x; 3 4; AA\nmy history\nthe mystery\n") == """
    x · 2 of 2 lines · 2 fit · 1 rhyme missed
                  │  ˘  /  ˘
    ✓  3/3   A    │ my history
                  │   ˘  /  ˘ ˘
    ✓  4/4   B →A │ the mystery

    """
}

test "a cinquain has five lines, each with a length of its own" {
  output = printed("""
    # form: cinquain
    the night
    the day is long
    the moon is in the sky
    the night is cold beside the fire
    and gone
    """)
  expect output.lines()[0] == "cinquain · 5 of 5 lines · 5 fit"
  expect margins(output) == ["✓2/2A", "✓4/4B", "✓6/6C", "✓8/8D", "✓2/2E"]
}

test "a printed guess has tildes below it" {
  expect printed("# form: blank verse\nThe slings and arrows of outrageous fortune,\n") == """
    blank verse · 1 line · 1 fit? · 1 off the beat?
                     │   ˘   /    ˘   /  ˘   ˘  !   ˘ ˘     /  ˘
    ✓! 10+1/10? A    │ The slings and arrows of outrageous fortune,
                     │     ~~~~~~     ~~~~~~    ~~~~~~~~~~

    """
}

test "a word loses its tildes once it's corrected, and the last takes their row with it" {
  run_as_written()
  notebook.save("/data/verse", [:correct("toves", sound.parse_all("TOHVZ"))])
  expect printed("slithy toves") == """
    free verse · 1 line
                  │   /  ˘  /
       3   ? A    │ slithy toves
                  │ ~~~~~~

    """

  notebook.save("/data/verse", [:correct("slithy", sound.parse_all("SLITH-ee"))])
  expect printed("slithy toves") == """
    free verse · 1 line
                  │   /  ˘  /
       3     A    │ slithy toves

    """
}

test "a file with no poem in it prints its top row" {
  expect printed("") == "free verse · 0 lines\n"
  expect printed("# form: haiku" + each("", "\n")) == "haiku · 0 of 3 lines · 0 fit\n"
}

test "a poem that can't be read isn't printed, and nor is one with a damaged notebook" {
  run_as_written()
  reason = each("no such file", "denied", "folder", "UTF-8", "is damaged")
  match reason {
    "no such file" => {}
    "denied" => {
      Fs.files["poem.txt"] = copy "day".bytes
      Fs.denied = ["poem.txt"]
    }
    "folder" => io.make_folders("poem.txt")
    "UTF-8" => Fs.files["poem.txt"] = [0xff]
    else => {
      Fs.files["poem.txt"] = copy "day".bytes
      io.make_folders("/data/verse")
      Fs.files["/data/verse/notebook.json"] = copy "shopping".bytes
    }
  }

  expect run_print() == 1 and Stdout.out.is_empty()
  expect Log.lines.any(line => line.contains(reason))
}

test "printing isn't a success if its output is lost" {
  run_as_written()
  Fs.files["poem.txt"] = copy "day".bytes
  Stdout.lost = true
  expect run_print() == 1 and Log.lines.any(line => line.contains("wasn't all printed"))
}
