// Types into the built program, PROGRAM, on a terminal of its own, and checks what it draws.
import exec
import net
import settings
import tasks
import extra/tui

// Plays the program's output on `screen`, which is a terminal emulator, until that shows `text`.
fn wait_for(terminal: net.Conn, edit screen: tui.Pane, text: Str) {
  while not screen.frame(0).text().contains(text) {
    output = tasks.limit_waits(10s, () => terminal.next()) catch _ { none }
    _ = screen.push(output else panic("it didn't show {text}, but {screen.frame(0).text()}"))
  }
}

fn main() {
  program = settings.program("PROGRAM") else panic("PROGRAM isn't set")
  options = exec.Start {
    input: :terminal,
    output: :terminal,
    rows: 24,
    columns: 80,
    input_permit: exec.any_input(),
  }

  :started(child) = exec.start("{program} 1", options) else panic("it didn't start")
  terminal = Exec.stream(child, :input) else panic("it has no terminal")
  var screen = tui.Pane.new(80, 24, 0)
  wait_for(terminal, edit screen, "Your commission")
  terminal.add(" ".bytes)
  wait_for(terminal, edit screen, "Day 1 of 5")

  terminal.add("llu".bytes)
  wait_for(terminal, edit screen, "You have taken a step back.")
  terminal.add("uu".bytes)
  wait_for(terminal, edit screen, "There's no step to take back.")

  // Alt-b only closes the stake page.
  terminal.add("s".bytes)
  wait_for(terminal, edit screen, "Stake your reputation")
  terminal.add("\x1bbn".bytes)
  wait_for(terminal, edit screen, "The pages are blank.")
  terminal.add("nb".bytes)
  wait_for(terminal, edit screen, "The water boils at 96.22")

  // A full plan, with a capital letter and Backspace in both the ways that terminals send it.
  terminal.add("lbpg0gAgrbrr".bytes)
  wait_for(terminal, edit screen, "A plan holds no more than 8 stops.")
  wait_for(terminal, edit screen, "Boil at Camp A")
  terminal.add("\x7f\x08".repeat(4).bytes)
  wait_for(terminal, edit screen, "No stops yet.")
  terminal.add("g\r".bytes)
  wait_for(terminal, edit screen, "You tie up a bundle")
  terminal.add("s2\r".bytes)
  wait_for(terminal, edit screen, "Wind Gap is the lowest pass.")
  terminal.add("q".bytes)

  // Read to the end, since it can't end while the terminal's buffer is full.
  while tasks.limit_waits(10s, () => terminal.next()) is not none {}
  if not exec.wait_for_end(child) is :exited(0) { panic("it didn't end cleanly") }
}
