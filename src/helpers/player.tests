// Sits a test at the game's screen and keyboard.
import clock { FakeRandom }
import extra/term_ui as ui
import extra/tui { Frame }
import ../app { App }
import ../game
import ../market { Market }
import ../news { Card }
import ../tape { Tape }
import ../view
import ./keystrokes { down, hold_rounds, whole_turn }
import ./reading { cards_on }

// A Session runs the view with no terminal.
pub data Player { state: App, session: ui.Session }

pub fn Player.new(size: (Int, Int) = (80, 24), seed: Int = 1) -> Player {
  Player.of(App.new(seed), size)
}

pub fn Player.of(state: App, size: (Int, Int) = (80, 24)) -> Player {
  var player = Player { state, session: ui.Session.new(size) }
  _ = player.screen()
  player
}

pub fn Player.frame(edit self) -> Frame {
  @session.render((edit provider) => with ui.View = edit provider { view.show(edit @state) })
}

pub fn Player.screen(edit self) -> Text { @frame().text() }

pub fn Player.press(edit self, keys: Str) -> Text {
  @session.send_keys(keys, uses_alt: false)
  @screen()
}

// The real loop draws at each resize too.
pub fn Player.resize(edit self, size: (Int, Int)) -> Text {
  @session.resize(size)
  @screen()
}

pub fn Player.wait(edit self, beats: Int) -> Text {
  for _ in 0..beats {
    @session.advance(view.beat)
    _ = @screen()
  }

  @screen()
}

// A point on a walk through a game.
pub data Stop {
  next_key: Char?,       // none unless it's the player's turn
  tape_last_turn: Tape,  // as it was during the player's last finished turn, or at the deal
}

// Plays the ten `whole_turns` that `choices` picks, until the prices are final. It stops for
// `check` before each key, each rival's move and each card after the bell, and again at the end.
pub fn Player.walk(edit self, choices: [Int], check: fn(edit Player, Stop)) {
  var tape_last_turn = @state.game.tape
  for choice in choices {
    tape_this_turn = @state.game.tape
    for key in whole_turn(choice).chars {
      check(edit self, Stop { next_key: key, tape_last_turn })
      _ = @press("{key}")
      if @state.prompt is :rival(_) { tape_last_turn = tape_this_turn }
    }

    while @state.prompt is :rival(_) | :bell {
      check(edit self, Stop { next_key: none, tape_last_turn })
      @state.advance()
    }
  }

  expect @state.prompt == :over
  check(edit self, Stop { next_key: none, tape_last_turn })
}

// Choices for a walk that takes the `whole_turns` in order, starting from this one.
pub fn turns_from(first: Int) -> List<Int> { List.filled_by(10, round => first + round) }

// A player who has held on every turn so far, and is asked for a card in this round.
pub fn holding_until(round: Int, seed: Int) -> Player {
  var player = Player.new(seed: seed)
  _ = player.press(hold_rounds(round - 1))
  player
}

pub fn staged_player(market: Market, printed: [Card] = []) -> Player {
  Player.of(app.app_playing(game.staged_game(market, printed)))
}

// What the player is left with, if they press a key on this screen. Each call has the same luck.
pub fn outcome(way_in: Str, size: (Int, Int), key: Str) -> (Text, Bool) {
  var player = Player.new()
  _ = player.press(way_in)
  _ = player.resize(size)
  with Random = FakeRandom.new() { (player.press(key), player.session.has_quit()) }
}

// Opens past news, scrolls to its end and closes it. Returns every card that it listed.
pub fn Player.read_past_news(edit self) -> List<Text> {
  var screen = @press("t")
  var cards = cards_on(screen).filter(line => line != "Nothing yet.")
  while screen.lines()[22].contains("↓") {
    screen = @press(down)
    cards.push(cards_on(screen)[19])
  }

  _ = @press("t")
  cards
}
