// These tests run the real main on a fake terminal. Time is simulated, so waiting takes no time.
import sockets { FakeSignals }
import system { FakeEnv, FakeLog, FakeStdin, FakeStdout }
import unix { FakeTerminal }
import extra/tui
import ./grid

with Env = FakeEnv.new(),
  Log = FakeLog.new(),
  Signals = FakeSignals.new(),
  Stdin = FakeStdin { input: [], stays_open: true },
  Stdout, Console = FakeStdout.new(),
  Terminal = FakeTerminal.new()

test "q and then y quits, and the terminal is put back" {
  // If the q were lost, the program would rightly keep running.
  run_as_written()
  Stdin.after(1s, " b")
  Stdin.after(2s, "qy")
  expect main() == 0 and Terminal.mode is :normal
  expect Stdout.out.contains("The water boils")
}

test "it plays the range that was asked for" {
  run_as_written()
  range = each("2", "1000")
  Env.arguments = [range]
  Stdin.after(1s, " ")
  Stdin.after(2s, "qy")
  expect main() == 0 and Stdout.out.contains("Range {range}")
}

test "Ctrl-C quits, even in a window that's too small, and isn't a success" {
  run_as_written()
  Terminal.columns = each(80, 60)
  Stdin.after(1s, "\x03")
  expect main() == 130
}

test "the terminal is put back after SIGTERM" {
  run_as_written()  // If the signal were lost, the program would rightly keep running.
  Signals.after(1s, :term)
  _ = main()
  expect Terminal.mode is :normal and Signals.exit_signal == :term
}

test "it says so if there's no terminal" {
  Terminal.attached = false
  expect main() == 1 and Log.lines.any(line => line.contains("can't use the terminal"))
}

// Plays range 1, and returns the last screen. The keys in each burst arrive together.
fn terminal_frame(bursts: [Str], pause: Duration = 500ms) -> tui.Frame {
  run_as_written()
  Env.arguments = ["1"]
  Stdout.out.clear()
  Stdin.after(pause, " ")
  for at, burst in bursts { Stdin.after(pause * (at + 2), burst) }
  Stdin.after(pause * (bursts.size + 2), "\x03")
  expect main() == 130

  // The game's screen is gone once it has left the terminal's alternate one.
  var screen = tui.Pane.new(80, 24, 0)
  _ = screen.push(Stdout.out.cut_bytes("\x1b[?1049l").0)
  screen.frame(0)
}

fn terminal_text(bursts: [Str], pause: Duration = 500ms) -> Text {
  terminal_frame(bursts, pause).text()
}

test "Alt-b, Alt-r and Alt-l do nothing on the map" {
  screen = terminal_text([each("\x1bb", "\x1br", "\x1bl")])
  expect screen.contains("Day 1 of 5, 06:00") and screen.contains("4/5")
  expect screen == terminal_text([])
}

test "Alt-b and Alt-Enter only close the stake page" {
  map = terminal_text([])
  expect terminal_text(["s"]).contains("Stake your reputation")
  expect terminal_text(["s", "\x1bb"]) == map
  expect terminal_text(["s", "\x1bb", "s", "\x1b\r"]) == map
}

test "Esc and then a key, at an ordinary pace, are two keys" {
  screen = terminal_text(["s", "\x1b", "b"], each(500ms, 100ms))
  expect screen.contains("Day 1 of 5, 06:30") and screen.contains("3/5")
  expect screen.contains("The water boils at 96.22")
}

// Alt with é, with the left arrow as two kinds of terminal send it, with Enter on the keypad, and
// with b in kitty's protocol.
const longer_alt_keys = ["\x1bé", "\x1b\x1b[D", "\x1b[1;3D", "\x1b\x1bOM", "\x1b[98;3u"]

test "on every page, any key with Alt counts as Esc alone, which leaves the map or the verdict" {
  set_time_limit(120s)

  // She has a reading, and stands by deadwood with room for it, or has a step to take back, so each
  // key has something to do.
  (start, opener) = each(
    ("bt\r", ""),
    ("bl", ""),
    ("bt\r", "s"),
    ("bt\r", "t"),
    ("bt\r", "n"),
    ("bt\rpgbp", "p"),
    ("bt\r", "?"),
    ("bt\r", "q"),
    ("bs\r", ""),
    ("bs\r", "n"),
  )

  closed = terminal_text([start])
  expect (terminal_text([start, opener]) == closed) == opener.is_empty()
  expect terminal_text([start, opener, "\x1b"]) == closed
  for byte in 0..128 {
    expect terminal_text([start, opener, "\x1b{Char(u8(byte))}"]) == closed
  }

  for key in longer_alt_keys { expect terminal_text([start, opener, key]) == closed }
}

test "with 16 colors, the forests, the crags, the scree and the unseen ground can all be seen" {
  Env.vars["TERM"] = "xterm"
  (keys, weather, mark, count) = each(
    ("", "Clear", "♠", 19),
    ("", "Clear", "·", 221),
    ("r".repeat(45), "Overcast", `/\`, 6),
    ("lllkkkk" + "r".repeat(13), "Clear, night", `/\`, 21),  // Five of these are snowy.
    ("lllkkkk" + "r".repeat(15), "Fair", ".", 5),
  )

  frame = terminal_frame([keys])
  expect frame.text().contains(weather)

  // This cuts off what's beside and below the map.
  var map = tui.Frame.new((2 * grid.columns, 1 + grid.rows))
  map.put_frame(0, 0, frame)
  visible = map.runs().flat_map(row => row.filter(run => run.style.color != run.style.background))
  expect visible.sum(run => run.text.count(mark)) == count
}
