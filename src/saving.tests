// These tests run several copies of the real main on one simulated machine.
import extra/tui
import server/scenarios { HostProcess, becomes_true, power_loss, read_file, start_command, wait }
import ./main as program

fn screen(editor: HostProcess) -> Text {
  var pane = tui.Pane.new(80, 24, 0)
  _ = pane.push(editor.terminal_output().bytes)
  pane.frame(0).text()
}

// Types the keys, and waits for the screen to show the text.
fn press(editor: HostProcess, keys: Str, expected: Str) {
  editor.type_text(keys)
  expect becomes_true(3s, () => screen(editor).contains(expected))
}

fn start_editor(poem: Str) -> HostProcess { start_command(poem, has_terminal: true) }

test "what was typed two seconds ago survives a power cut" with scenarios {
  scenarios.run(program.main, autostart: false, settings: ["HOME=home"], () => {
    press(start_editor("poem"), "night", "night")
    wait(2s)
    power_loss()
    expect read_file("poem") == "night\n"
  })
}

test "two editors don't silently overwrite each other's poem" with scenarios {
  scenarios.run(program.main, autostart: false, settings: ["HOME=home"], () => {
    (first, second) = (start_editor("poem"), start_editor("poem"))
    press(first, "night", "night")
    wait(2s)
    press(second, "day\x13", "Ctrl-S overwrites it")
    wait(2s)
    expect read_file("poem") == "night\n"
    second.type_text("\x13\x11")
    expect second.wait_for_exit(2s) == 0 and read_file("poem") == "day\n"
  })
}
