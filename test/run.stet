// Plays a whole game in the built program, PROGRAM, on a terminal of its own.
import exec
import net
import settings
import tasks
import extra/tui

// Plays the program's output on `screen`, which is a terminal emulator, until that shows `text`.
fn wait_for(terminal: net.Conn, edit screen: tui.Pane, text: Str) {
  while not screen.frame(0).text().contains(text) {
    output = tasks.limit_waits(10s, () => terminal.next()) catch _ { none }
    _ = screen.push(output else panic("it didn't show {text}, but {screen.frame(0).text()}"))
  }
}

fn main() {
  program = settings.program("PROGRAM") else panic("PROGRAM isn't set")
  options = exec.Start {
    input: :terminal,
    output: :terminal,
    rows: 24,
    columns: 80,
    input_permit: exec.any_input(),
  }

  :started(child) = exec.start(program, options) else panic("it didn't start")
  terminal = Exec.stream(child, :input) else panic("it has no terminal")
  var screen = tui.Pane.new(80, 24, 0)
  wait_for(terminal, edit screen, "How to play")
  terminal.add("\x1b[C".bytes)
  wait_for(terminal, edit screen, "Spare cash is")
  terminal.add("\r2b".bytes)
  wait_for(terminal, edit screen, "Which company")
  terminal.add("u".bytes)
  wait_for(terminal, edit screen, "Which card goes on the tape?")
  terminal.add("1s19".bytes)
  wait_for(terminal, edit screen, "Your spare cash $550")

  // The rivals take this round at their own pace, and are hurried through the rest.
  wait_for(terminal, edit screen, "Round 2 of 10")
  terminal.add("{"1h\r".repeat(8)}t".bytes)
  wait_for(terminal, edit screen, " older")
  terminal.add("\x1b[B".repeat(20).bytes)
  wait_for(terminal, edit screen, " newer")
  terminal.add("t1h\r".bytes)
  wait_for(terminal, edit screen, "The closing bell!")
  terminal.add("\rq".bytes)
  wait_for(terminal, edit screen, "Leave this game unfinished?")
  terminal.add("x".bytes)
  wait_for(terminal, edit screen, "Who knew what when")
  terminal.add("n".bytes)
  wait_for(terminal, edit screen, "Round 1 of 10")
  terminal.add("q".bytes)

  // Read to the end, since it can't end while the terminal's buffer is full.
  while tasks.limit_waits(10s, () => terminal.next()) is not none {}
  if not exec.wait_for_end(child) is :exited(0) { panic("it didn't end cleanly") }
}
