import system { FakeStdin }

with Stdin = FakeStdin { input: [], stays_open: true }

// Returns what a view reads in a minute, if it's busy for `pause` before each read.
fn read_by_view(pause: Duration, max_bytes: Int = 100) -> List<u8> {
  run_beside(keys => tasks.limit_waits(1m, () => with Stdin = keys {
    var bytes = List<u8>(), buffer = List.filled(max_bytes, u8(0))
    while tasks.sleep(pause) is :woke and Stdin.read_into(edit buffer) is :ok(size) {
      bytes.extend(buffer[..size])
    }

    bytes
  }))
}

type Bursts = List<(u8, u8)> where it.size <= 10
type ReadSize = Int where 1 <= it <= 20

test "keys that are typed while the view is busy all reach it, in order" (
  bursts: Bursts,
  pause_ms: u8,
  max_bytes: ReadSize,
) {
  run_as_written()  // Keys that the terminal lost couldn't reach the view.
  var typed = "", time = 0ms
  for (gap_ms, number) in bursts {
    keys = "{number}\x1b[A\x1b"
    time += Duration.from_ms(gap_ms)
    Stdin.after(time, keys)
    typed.add(keys)
  }

  expect read_by_view(Duration.from_ms(pause_ms), max_bytes) == typed.bytes
}

test "once the input has ended, the view's next read is canceled" {
  run_as_written()
  Stdin.stays_open = false
  expect run_beside(keys => with Stdin = keys { Stdin.read(100) }) is :canceled
}

// Returns the codes that the program quits with, while the view is too busy to read anything.
fn exit_codes(earlier: Str, later: Str) -> List<u8> {
  run_as_written()
  Stdin.after(1s, earlier)
  Stdin.after(3s, later)
  tasks.each_index(1, _ => tasks.limit_waits(5s, read_keys))
  Exit.quit.calls.map(call => call.args.code)
}

test "Ctrl-C ends a busy program within two seconds, however it's spelled and whatever came first" {
  expect exit_codes(each("d", "q", "\x1b", "\x1b[M"), each("\x03", "s\x03s", "\x1b[99;5u")) == [130]
}

test "no other key does, and nor does a Ctrl-C that's pasted" {
  expect exit_codes("qc\x1b", "\x1b[200~\x03\x1b[201~").is_empty()
}
