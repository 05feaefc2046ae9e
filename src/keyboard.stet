// Reads the keys on a thread of their own, so that Ctrl-C is seen whatever the view is working out.
import cores
import tasks
import extra/tui

// How long the view has to reach a Ctrl-C by itself, after the keys that were typed before it.
const time_to_catch_up = 500ms

// As a shell reports Ctrl-C.
pub const interrupted_code: u8 = 130

const chunk_bytes = 4096
const arrived = tasks.Notify.new()

// Runs `view`, which has to use the standard input that it's given, and returns its result.
//
// `watch` reads for as long as there's input, so it's raced with the view, which cancels it by
// ending. If `watch` ends first, the input has ended. The view's next read is then canceled, so it
// ends as interrupted, and keys that are still in the backlog are dropped.
pub fn run_beside<T>(view: concurrent fn(Relay) -> T) -> T {
  // Only the first side of a race can start a thread.
  tasks.race(watch, () => view(Relay {})).1
}

// What has been typed, and the view hasn't read yet. It has no limit, since a Ctrl-C could be
// behind any number of other keys.
locked port Typed = Backlog { add, next }

// A `with` in `run_beside` wouldn't reach the caller's closure, where the view reads.
default Typed = Backlog {}

data Backlog { bytes: Deque<u8> = Deque() }

fn Backlog.add(edit self, bytes: [u8]) {
  for byte in bytes { @bytes.push_back(byte) }
  arrived.wake_all()
}

fn Backlog.next(edit self, max_bytes: Int) -> List<u8>? {
  if @bytes.is_empty() { return none }
  var taken = List<u8>()
  while taken.size < max_bytes and @bytes.pop_front() is some(byte) { taken.push(byte) }
  taken
}

// The view's standard input, which gives it the backlog in order.
pub data Relay {}

pub Relay is Stdin {
  fn read(self, max_bytes: Int) -> Stdin.read {
    :ok(bytes) = arrived.wait_for_item(() => Typed.next(max_bytes)) else return :canceled
    :ok(bytes)
  }

  fn read_into(self, edit into: [u8]) -> Stdin.read_into {
    :ok(bytes) = @read(into.size) else return :canceled
    for at, byte in bytes { into[at] = byte }
    :ok(bytes.size)
  }

  fn open_file(self) -> Stdin.open_file { :stream }

  fn stat_file(self) -> Stdin.stat_file { :stream }
}

// Fills the backlog until the input ends or this is canceled. If the view is still running a
// moment after Ctrl-C, this ends the program, and the runtime puts the terminal back.
fn watch() {
  // Core 0 is the view's.
  cores.each(2, core => if core == 1 { read_keys() })
}

fn read_keys() {
  // As in the view, Ctrl-C has several spellings, and doesn't count inside a paste.
  var parser = tui.InputParser.new(chunk_bytes)
  loop {
    match tasks.limit_waits(parser.next_timeout() else forever, () => Stdin.read(chunk_bytes)) {
      :ok(bytes) => {
        Typed.add(bytes)
        parser.push(bytes)
      }
      :timed_out => parser.flush()
      else => return
    }

    while parser.next_without_alt() is some(event) {
      if event is :key(:char('c'), :ctrl) {
        if tasks.sleep(time_to_catch_up) is :woke { tasks.quit(interrupted_code) }
        return
      }
    }
  }
}
