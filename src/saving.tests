// These tests run several copies of the real main on one simulated machine.
import random
import extra/tui
import server/scenarios { HostProcess, becomes_true, power_loss, read_file, start_command, wait }
import ./form_helpers { pick_form }
import ./keyboard { correct_to, ctrl_a, ctrl_e, ctrl_f, ctrl_q, ctrl_s, delete, f1, up }
import ./main as program

const notebook_file = "home/.local/share/verse/notebook.json"

// The machine has the editor installed, an empty disk, and nothing running.
fn on_new_machine(scene: fn()) {
  scenarios.run(program.main, autostart: false, settings: ["HOME=home"], scene)
}

fn screen(editor: HostProcess) -> Text {
  var pane = tui.Pane.new(80, 24, 0)
  _ = pane.push(editor.terminal_output().bytes)
  pane.frame(0).text()
}

// Types the keys, and waits for the screen to show the text.
fn press(editor: HostProcess, keys: Str, expected: Str) {
  editor.type_text(keys)
  expect becomes_true(3s, () => screen(editor).contains(expected))
}

fn start_editor(poem: Str) -> HostProcess { start_command(poem, has_terminal: true) }

fn editor_of(contents: Str) -> HostProcess {
  scenarios.write_file("poem", contents)
  start_editor("poem")
}

test "what was typed two seconds ago survives a power cut" with scenarios {
  on_new_machine(() => {
    press(start_editor("poem"), "night", "night")
    wait(2s)
    power_loss()
    expect read_file("poem") == "night\n"
  })
}

test "two editors don't silently overwrite each other's poem" with scenarios {
  on_new_machine(() => {
    (first, second) = (start_editor("poem"), start_editor("poem"))
    press(first, "night", "night")
    wait(2s)
    press(second, "day{ctrl_s}", "Ctrl-S overwrites it")
    wait(2s)
    expect read_file("poem") == "night\n"
    second.type_text("{ctrl_s}{ctrl_q}")
    expect second.wait_for_exit(2s) == 0 and read_file("poem") == "day\n"
  })
}

test "a correction is remembered in the next poem" with scenarios {
  on_new_machine(() => {
    first = start_editor("one")
    first.type_text("toves{correct_to("TUV-iz")}{ctrl_q}")
    expect first.wait_for_exit(2s) == 0
    power_loss()
    press(start_editor("two"), "Toves", "Toves (yours): TUV-iz")
  })
}

test "two windows that correct words at once keep and share both" with scenarios {
  on_new_machine(() => {
    (first, second) = (start_editor("one"), start_editor("two"))
    first.type_text("toves{correct_to("TUVZ")}")
    second.type_text("wabe{correct_to("WAH-bay")}")
    press(first, " wabe", "wabe (yours): WAH-bay")
    press(second, " toves", "toves (yours): TUVZ")
  })
}

test "work that met a full disk is saved once there's room" with scenarios {
  on_new_machine(() => {
    first = start_editor("poem")
    scenarios.set_disk_fault(:full)
    press(first, "toves{correct_to("TUVZ")}", "isn't saved")
    scenarios.set_disk_fault(:ok)
    wait(2s)
    expect not screen(first).contains("isn't saved")
    first.signal(:kill)
    press(start_editor("poem"), "", "toves (yours): TUVZ")
  })
}

test "a poem keeps its form, and her own forms are there for the next poem" with scenarios {
  on_new_machine(() => {
    first = start_editor("one")
    first.type_text("the day{ctrl_f}nstep\t2 1\tAA\r{ctrl_q}")
    expect first.wait_for_exit(2s) == 0
    expect read_file("one") == "# form: step; 2 1; AA\nthe day\n"
    press(start_editor("one"), "", "step · 1 of 2 lines · 1 fit")
    press(start_editor("two"), ctrl_f, "step")
  })
}

test "a form that only the poem has outlasts the list, and can be picked again" with scenarios {
  on_new_machine(() => {
    saved = "# form: rondelet; 4 8 4 8 8 8 4; ABAABBA\nthe day is long\n"
    editor = editor_of(saved)
    press(editor, ctrl_f, "Choose a form")
    editor.type_text("\r")
    wait(2s)
    expect read_file("poem") == saved

    press(editor, pick_form("haiku"), "haiku · 1 of 3 lines")
    wait(2s)
    expect read_file("poem") == "# form: haiku; 5 7 5\nthe day is long\n"
    press(editor, pick_form("rondelet", others: ["rondelet"]), "rondelet · 1 of 7 lines · 1 fit")
    wait(2s)
    expect read_file("poem") == saved and read_file(notebook_file) is none
  })
}

test "a form that she removes stays in the poem that has it" with scenarios {
  on_new_machine(() => {
    editor = editor_of("day\n")
    press(editor, "{ctrl_f}nstep\t2 1\r{ctrl_f}", "remove")
    wait(2s)
    expect (read_file(notebook_file) else "").contains("step; 2 1")

    press(editor, delete, "only in this poem")
    rows = screen(editor).lines().map(row => "{row}")
    expect rows.find_where(row => row.contains("│ step ")) is some(at)
      and rows[at + 1].contains("only in this poem")
    expect not screen(editor).contains("remove")
    wait(2s)
    expect read_file(notebook_file) is some(saved) and not saved.contains("step")
    expect read_file("poem") == "# form: step; 2 1\nday\n"
  })
}

test "a poem that's replaced after her last edit isn't lost" with scenarios {
  on_new_machine(() => {
    editor = start_editor("poem")
    press(editor, "night{ctrl_s}", "night")
    wait(2s)
    scenarios.write_file("poem", "theirs\n")
    press(editor, "", "Ctrl-S overwrites it")
    editor.type_text(ctrl_q)
    expect editor.wait_for_exit(2s) == 1 and editor.terminal_output().contains("printed above")
    expect read_file("poem") == "theirs\n"
  })
}

test "a poem and a notebook that are removed while they're open are put back" with scenarios {
  on_new_machine(() => {
    editor = start_editor("poem")
    press(editor, "toves{correct_to("TUVZ")}", "(yours)")
    wait(2s)
    scenarios.remove_file(each("poem", notebook_file))
    wait(2s)
    editor.signal(:kill)
    press(start_editor("poem"), "", "toves (yours): TUVZ")
  })
}

const warning = "Ctrl-S overwrites it."
const both_lines = "day\nthe night is cold\n"

// Opens a poem of one line, and then adds another to its file.
fn editor_of_changed_poem() -> HostProcess {
  editor = editor_of("day\n")
  press(editor, "", "day")
  scenarios.write_file("poem", both_lines)
  editor
}

test "holding Ctrl-S overwrites nothing, and one press after a pause does" with scenarios {
  on_new_machine(() => {
    editor = editor_of_changed_poem()
    editor.type_text("{ctrl_s}{ctrl_s}")
    for _ in 0..100 {
      wait(30ms)
      editor.type_text(ctrl_s)
    }

    expect read_file("poem") == both_lines and screen(editor).contains(warning)
    wait(2s)
    editor.type_text(ctrl_s)
    wait(100ms)
    expect read_file("poem") == "day\n" and not screen(editor).contains(warning)
  })
}

test "an ordinary Ctrl-S saves at once, however soon after the last" with scenarios {
  on_new_machine(() => {
    editor = start_editor("poem")
    press(editor, "", "free verse")
    for count in 1..=3 {
      editor.type_text("la{ctrl_s}")
      wait(50ms)
      expect read_file("poem") == "{"la".repeat(count)}\n"
    }
  })
}

test "Ctrl-S does nothing in a dialog" with scenarios {
  on_new_machine(() => {
    editor = editor_of_changed_poem()
    press(editor, f1, "a stressed syllable")
    editor.type_text(ctrl_s)
    press(editor, f1, "free verse")
    wait(2s)
    expect read_file("poem") == both_lines and not screen(editor).contains(warning)
  })
}

test "like any other key, Ctrl-S ends a run of Up and Down" with scenarios {
  on_new_machine(() => {
    editor = editor_of("silver moon\nsea\ngolden sun\n")
    press(editor, "{up}{ctrl_s}{up}X", "silXver moon")
  })
}

const tick = 100ms

// The poet, who knows only what she has typed and seen. `calm` is how long she has had the warning
// in view since her last Ctrl-S, to within a tick. `is_sure` says that the editor hasn't hung.
data Witness {
  editor: HostProcess,
  calm: Duration = 0s,
  is_sure: Bool = true,
  may_overwrite: Bool = false,
  must_overwrite: Bool = false,
}

fn Witness.watch(edit self, ticks: Int) {
  for _ in 0..ticks {
    wait(tick)
    @calm = if screen(@editor).contains(warning) { @calm + tick } else { 0s }
  }
}

fn Witness.ask_to_save(edit self) {
  if @calm >= 1s { @may_overwrite = true }
  if @calm > 1s + tick and @is_sure { @must_overwrite = true }
  @calm = 0s
  @editor.type_text(ctrl_s)
}

// While the disk is stalled, the editor hangs at its next save, and her keys pile up.
fn stall(path: Text?) {
  expect scenarios.main_host().edit_disk(disk => disk.stall(path))
}

test "Ctrl-S overwrites exactly when she has had the warning in view for a second" with scenarios {
  var rng = random.new(u64(each(0..60)))
  on_new_machine(() => {
    var poet = Witness { editor: editor_of_changed_poem() }
    poet.editor.type_text(ctrl_s)
    for _ in 0..4 {
      match rng.below(5) {
        0 => {
          poet.editor.type_text(f1)
          poet.watch(1 + rng.below(20))
          poet.editor.type_text(f1)
        }
        1 => {
          poet.watch(1)
          stall("poem")
          poet.is_sure = false
          poet.ask_to_save()
          poet.watch(rng.below(15))
          poet.ask_to_save()
          poet.watch(rng.below(25))
          stall(none)
        }
        2 => for _ in 0..rng.below(15) {
          poet.editor.type_text("a")
          poet.watch(1)
        }
        else => poet.watch(rng.below(15))
      }

      poet.ask_to_save()
    }

    wait(2s)
    is_kept = read_file("poem") == both_lines
    expect is_kept == screen(poet.editor).contains(warning)
    expect is_kept or poet.may_overwrite
    expect not (is_kept and poet.must_overwrite)
  })
}

type Step = write | correct | ask_to_save | pause | replace_poem | remove_poem | remove_notebook
type Steps = List<Step> where it.size <= 6

test "whatever happens to her files, her work is saved or printed" (steps: Steps) with scenarios {
  on_new_machine(() => {
    editor = editor_of("toves\r\n")
    press(editor, "", "toves")

    // A poem that she has only read is for others to change.
    var text = "toves", is_hers = false, may_overwrite = false, is_replaced = false
    for step in steps {
      match step {
        :write => {
          (text, is_hers) = ("{text} day", true)
          press(editor, " day", text)
        }
        :correct => press(editor, "{ctrl_a}{correct_to("TUVZ")}{ctrl_e}", "")
        :ask_to_save => {
          (is_hers, may_overwrite) = (true, is_replaced)
          editor.type_text(ctrl_s)
        }
        :pause => wait(2s)
        :replace_poem => {
          (is_replaced, may_overwrite) = (true, false)
          scenarios.write_file("poem", "theirs\n")
        }
        :remove_poem => {
          is_replaced = false
          if read_file("poem") is not none { scenarios.remove_file("poem") }
        }
        :remove_notebook => {
          if read_file(notebook_file) is not none { scenarios.remove_file(notebook_file) }
        }
      }

      wait(100ms)
    }

    editor.type_text(ctrl_q)
    code = editor.wait_for_exit(2s)
    found = read_file("poem") else ""
    is_lost = is_hers and found.trim() != text
    expect code == if is_lost { 1 } else { 0 }
    if is_lost {
      expect is_replaced and editor.terminal_output().replace("\r", "").contains("{text}\n")
    }

    if is_replaced and not may_overwrite { expect found == "theirs\n" }
    expect (read_file(notebook_file) else "").contains("TUVZ") == steps.has(:correct)
  })
}
