// Sits a test at the game's screen and keyboard.
import clock { FakeRandom }
import extra/term_ui as ui
import extra/tui { Frame }
import ../app { App }
import ../game
import ../market { Market }
import ../news { Card }
import ../view
import ./keystrokes { down, hold_rounds }
import ./reading { cards_on }

// A Session runs the view with no terminal.
pub data Player { state: App, session: ui.Session }

pub fn Player.new(size: (Int, Int) = (80, 24), seed: Int = 1) -> Player {
  var player = Player { state: App.new(seed), session: ui.Session.new(size) }
  _ = player.screen()
  player
}

pub fn Player.frame(edit self) -> Frame {
  @session.render((edit provider) => with ui.View = edit provider { view.show(edit @state) })
}

pub fn Player.screen(edit self) -> Text { @frame().text() }

pub fn Player.press(edit self, keys: Str) -> Text {
  @session.send_keys(keys, uses_alt: false)
  @screen()
}

// The real loop draws at each resize too.
pub fn Player.resize(edit self, size: (Int, Int)) -> Text {
  @session.resize(size)
  @screen()
}

pub fn Player.wait(edit self, beats: Int) -> Text {
  for _ in 0..beats {
    @session.advance(view.beat)
    _ = @screen()
  }

  @screen()
}

// A player who has held on every turn so far, and is asked for a card in this round.
pub fn holding_until(round: Int, seed: Int) -> Player {
  var player = Player.new(seed: seed)
  _ = player.press(hold_rounds(round - 1))
  player
}

pub fn staged_player(market: Market, printed: [Card] = []) -> Player {
  var player = Player.new()
  player.state = app.app_playing(game.staged_game(market, printed))
  player
}

// What the player is left with, if they press a key on this screen. Each call has the same luck.
pub fn outcome(way_in: Str, size: (Int, Int), key: Str) -> (Text, Bool) {
  var player = Player.new()
  _ = player.press(way_in)
  _ = player.resize(size)
  with Random = FakeRandom.new() { (player.press(key), player.session.has_quit()) }
}

// Opens past news, scrolls to its end and closes it. Returns every card that it listed.
pub fn Player.read_past_news(edit self) -> List<Text> {
  var screen = @press("t")
  var cards = cards_on(screen).filter(line => line != "Nothing yet.")
  while screen.lines()[22].contains("↓") {
    screen = @press(down)
    cards.push(cards_on(screen)[19])
  }

  _ = @press("t")
  cards
}
