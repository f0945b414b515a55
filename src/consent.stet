// Decides when Ctrl-S may overwrite someone else's change: once the warning has been on the screen
// for a second with no Ctrl-S pressed.
//
// The view can't time that. It runs before its frame is drawn, and may come to a key long after
// she typed it. So the second is timed where the frames go out and the keys come in.
import colors
import screen_io { ScreenIo }
import tasks

const time_to_read = 1s

// A shorter wait than this may time out even though there are keys to read.
const lull = 20ms

pub shared port Consent = ReadingTimer {
  set_in_frame,
  is_in_frame,
  note_drawn,
  time_left,
  note_idle,
  press,
}

// Times how long she has had to read the warning. `in_frame` says whether the view's latest frame
// shows it.
pub type ReadingTimer { in_frame: Bool = false, stage: Stage = :unseen }

type Stage = unseen | shown(since: MonotonicTime) | read

pub fn ReadingTimer.new() -> ReadingTimer { ReadingTimer {} }

pub fn ReadingTimer.set_in_frame(edit self, in_frame: Bool) { @in_frame = in_frame }

fn ReadingTimer.is_in_frame(self) -> Bool { @in_frame }

// The terminal has taken a whole frame.
fn ReadingTimer.note_drawn(edit self, has_warning: Bool, now: MonotonicTime) {
  if not has_warning { @stage = :unseen } else if @stage is :unseen { @stage = :shown(now) }
}

// This is none unless the second is being timed.
fn ReadingTimer.time_left(self, now: MonotonicTime) -> Duration? {
  :shown(since) = @stage else return none
  time_to_read - (now - since)
}

// Every key so far has been handled, so the next is one that she hasn't typed yet.
fn ReadingTimer.note_idle(edit self, now: MonotonicTime) {
  if @time_left(now) is some(left) and left <= 0s { @stage = :read }
}

// Returns whether this Ctrl-S may overwrite. Either way, the next has to wait its own second.
pub fn ReadingTimer.press(edit self, now: MonotonicTime) -> Bool {
  if @stage is :unseen { return false }
  replace(edit @stage, :shown(now)) is :read
}

// Passes everything on to the screen, and tells `Consent` of frames and of pauses between keys.
pub data WatchedScreen {}

pub WatchedScreen is ScreenIo {
  fn draw(self, text: Str) -> ScreenIo.draw {
    // A timer may make a newer frame while a slow terminal takes this one.
    has_warning = Consent.is_in_frame()
    result = ScreenIo.draw(text)
    if result is :done { Consent.note_drawn(has_warning, Clock.monotonic()) }
    result
  }

  fn read(self, max_bytes: Size) -> ScreenIo.read {
    start = Clock.monotonic()
    if Consent.time_left(start) is some(left) {
      // Even if the time is up, only a lull shows that no earlier key is still to be handled.
      result = tasks.limit_waits(max(left, lull), () => ScreenIo.read(max_bytes))
      if result is not :timed_out { return result }

      // One of the view's timers may have cut the wait short.
      end = Clock.monotonic()
      if end - start >= lull { Consent.note_idle(end) }
    }

    ScreenIo.read(max_bytes)
  }

  fn size(self) -> (Int, Int) { ScreenIo.size() }
  fn palette(self) -> colors.ColorSupport { ScreenIo.palette() }
  fn is_full_screen(self) -> Bool { ScreenIo.is_full_screen() }
  fn hold(self) { ScreenIo.hold() }
  fn release(self) { ScreenIo.release() }
  fn write(self, text: Str) { ScreenIo.write(text) }
  fn wait_for_resize(self) -> ScreenIo.wait_for_resize { ScreenIo.wait_for_resize() }
  fn suspend(self) -> ScreenIo.suspend { ScreenIo.suspend() }
}
