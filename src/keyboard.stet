// Works out what the screen had shown when a key was pressed.
//
// A key has no time on it, and may have waited while the panel was busy. So the keyboard is emptied
// as soon as a frame has been sent. Those keys count as pressed before it, and any others after.
import screen_io { ScreenIo }
import tasks
import ./sight { Picture, Sight }

pub shared port Frames = FrameLog { compose, seen, note_sent, take_early_keys }

pub shared type FrameLog {
  // What the view drew last, which may not have been sent.
  composed: Picture = Picture {},
  sent: Frozen<Sight> = Frozen.of(Sight {}),
  // Keys that were waiting when a frame was sent, and that the view has yet to be given.
  early_keys: List<u8> = [],
  at_last_keys: Frozen<Sight> = Frozen.of(Sight {}),
}

pub fn FrameLog.new() -> FrameLog { FrameLog {} }

pub fn FrameLog.compose(edit self, take picture: Picture) { @composed = picture }

// Returns what had been shown when the keys that the view is handling were pressed.
pub fn FrameLog.seen(self) -> Frozen<Sight> { @at_last_keys }

pub fn FrameLog.note_sent(edit self, waiting: [u8]) {
  if @early_keys.is_empty() { @at_last_keys = @sent }
  @early_keys.extend(waiting)
  @sent = Frozen.of(@sent.after(@composed))
}

// If there are none, the keys that are read next have seen every frame that's been sent.
pub fn FrameLog.take_early_keys(edit self, max_bytes: Size) -> List<u8> {
  if @early_keys.is_empty() { @at_last_keys = @sent }
  rest = @early_keys.split_off(min(max_bytes, @early_keys.size))
  replace(edit @early_keys, rest)
}

// Stands between the view and the terminal. The view handles all that it has read before it draws
// or reads again.
pub data Watcher {}

pub Watcher is ScreenIo {
  forward size, palette, is_full_screen, hold, release, write, wait_for_resize, suspend

  fn draw(self, text: Str) -> ScreenIo.draw {
    outcome = ScreenIo.draw(text)
    if outcome is :done { Frames.note_sent(waiting_keys()) }
    outcome
  }

  fn read(self, max_bytes: Size) -> ScreenIo.read {
    if tasks.is_canceled() { return :canceled }
    early = Frames.take_early_keys(max_bytes)
    if early.is_empty() { ScreenIo.read(max_bytes) } else { :bytes(early) }
  }
}

const read_size = 4096

// Reads until it would have to wait. A short time limit wouldn't do, since it could pass before the
// keyboard had been looked at. No other task runs meanwhile, or a later key could pass for these.
fn waiting_keys() -> List<u8> {
  var keys = List<u8>()
  tasks.uncanceled(forever, () => tasks.cancel_when_with(edit keys, () => {}, read_keys))
  keys
}

fn read_keys(edit keys: List<u8>) {
  loop {
    match ScreenIo.read(read_size) {
      :bytes(more) => keys.extend(more)
      // If the terminal has gone, the view's own read finds that too.
      :canceled | :timed_out | :closed | :malformed => return
    }
  }
}
