// These tests run the editor on a terminal that's slow to take what's drawn.
import system { FakeDisk, FakeStdin }
import ./keyboard { ctrl_q, ctrl_s }
import ./main as program
import ./saving { Paths }

with Fs, Disk, FileInfo, FileControl = FakeDisk.new(),
  Stdin = FakeStdin { input: [], stays_open: true }

const time_per_frame = 3s

data SlowScreen {}

SlowScreen is ScreenIo {
  fn draw(self, _text: Str) -> ScreenIo.draw {
    if tasks.sleep(time_per_frame) is :woke { :done } else { :canceled }
  }

  fn read(self, max_bytes: Size) -> ScreenIo.read {
    match Stdin.read(max_bytes) {
      :ok(keys) => :bytes(keys)
      :timed_out => :timed_out
      :canceled => :canceled
      else => :closed
    }
  }

  fn size(self) -> (Int, Int) { (80, 24) }
  fn palette(self) -> colors.ColorSupport { :no_color }
  fn is_full_screen(self) -> Bool { true }
  fn hold(self) {}
  fn release(self) {}
  fn write(self, _text: Str) {}
  fn suspend(self) -> ScreenIo.suspend { :unavailable }

  fn wait_for_resize(self) -> ScreenIo.wait_for_resize {
    _ = tasks.sleep(1h)
    :canceled
  }
}

// The change is found at 4 s, so the warning reaches the screen at 7 s.
fn file_after_second_press(at: Duration) -> Text {
  run_as_written()
  paths = Paths { poem: "poem", notebook_folder: "data" }
  Fs.files["poem"] = copy "day\n".bytes
  var work = saving.open(paths)
  Fs.files["poem"] = copy "theirs\n".bytes
  Stdin.after(4s, ctrl_s)
  Stdin.after(at, ctrl_s)
  Stdin.after(15s, ctrl_q)
  with ScreenIo = SlowScreen {} { _ = program.run_view(edit work, paths) }
  Fs.files["poem"].utf8_lossy()
}

test "the second isn't counted while the warning is on its way to the screen" {
  expect file_after_second_press(each(4100ms, 5500ms, 6900ms, 7900ms)) == "theirs\n"
}

test "a second after it has arrived, Ctrl-S overwrites" {
  expect file_after_second_press(8100ms) == "day\n"
}
