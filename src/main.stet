// tape
//
// Runs the game on the terminal until the player quits.
import cli
import io
import screen_io { ScreenIo }
import terminal
import extra/term_ui as ui
import ./app { App }
import ./game { Game }
import ./keyboard
import ./view

// Every move goes through one of these two, so their claims cover the whole program.
claim never uses Game.play except [App.advance, App.play]

// Only a key takes a card back.
claim never uses Game.take_back except [App.press]

// Only a key quits, so the claims of this one say when the program may.
claim never uses ui.quit except [keyboard.handle_key]

// Plays The Tape Runs Late, a trading card game, against three computer brokers.
data Options {
  seed: Int?,  // deal the game with this number, to play it again
}

Options is cli.Cli { seed as "--seed NUMBER" }

// How long the program has to finish after a signal such as SIGTERM.
const time_to_stop = 5s

// No key needs Alt, so Esc and a quick second key count as two.
const single_keys = ui.Options { uses_mouse: false, uses_alt: false }

// Takes over the terminal, runs the view until it ends, and then puts the terminal back.
fn run_on_screen(edit state: App) -> ui.Ending {
  (ending, received) = terminal.full_screen(time_to_stop, screen => with ScreenIo = screen.io() {
    ui.run(edit state, single_keys, (edit draft, edit provider) => with ui.View = edit provider {
      view.show(edit draft)
    })
  })

  // If a signal stopped the program, it exits by that signal once main has returned.
  if received is some(signal) { Signals.exit_with_signal(signal) }
  ending
}

fn main() -> u8 {
  options = cli.read<Options>("tape") catch e { return cli.report(e) }
  var state = if options.seed is some(seed) { App.new(seed) } else { App.fresh() }
  state.pause = :rules(:basics)
  ending = run_on_screen(edit state) catch e {
    return io.report(1, "tape: can't use the terminal: {e}")
  }

  match ending {
    :quit => 0
    :interrupted => 130  // as a shell reports Ctrl-C
  }
}
