import ./game
import ./helpers/keystrokes { backspace, enter, escape, to_the_bell, whole_turn }
import ./helpers/scripted { buy }
import ./news { Card }

// The seed is a secret too, since it gives the whole deal.
pub fn with_other_secrets(app: App, broker: Broker) -> App {
  App { ..app, seed: app.seed ^ 1, game: game.with_other_secrets(app.game, broker) }
}

pub fn app_playing(state: Game) -> App {
  App { ..App.new(1), game: state, prompt: next_prompt(state) }
}

fn type_keys(edit app: App, keys: Str) {
  for key in keys.chars {
    if "{key}" == enter {
      app.confirm()
    } else if "{key}" == escape or "{key}" == backspace {
      app.go_back()
    } else {
      app.press(key)
    }
  }
}

fn after_keys(keys: Str) -> App {
  var app = App.new(1)
  type_keys(edit app, keys)
  app
}

test "four keys plant a card and make a trade" {
  app = after_keys("2b34")
  expect app.game.tape.cards.size == 1 and app.game.tape.cards[0] == App.new(1).game.hands[0][1]
  expect app.game.turns[0].trade == buy(4, :radio)
  expect app.prompt == :rival(:vera)
}

test "Enter buys the most that it can, but sells only what's held" {
  expect after_keys("1b1{enter}").game.market.holding(:you, :zeppelin) == 14
  expect after_keys("1S1{enter}").game.market.holding(:you, :zeppelin) == 0
}

test "Esc steps back, but not past a planted card" {
  expect after_keys("1b1{escape}").prompt == :company(:buy)
  expect after_keys("1b1{escape}{escape}{escape}").prompt == :action
}

test "a refusal is explained, and the turn goes on" {
  app = after_keys("1b19{enter}1b22")
  expect app.notice == "You don't have the cash for that." and app.prompt == :shares(:buy, :pickle)
  expect after_keys("1b19{enter}1b21{enter}1b2").prompt == :company(:buy)
  expect after_keys("1p").notice == "No rival has a card on the tape yet."
}

test "keys that mean nothing are ignored, and none moves for a rival" {
  expect after_keys("04bh{enter}{escape}é").game == App.new(1).game
  expect after_keys("1h1b11h{escape}").game == after_keys("1h").game
}

test "peeks are numbered from the newest rival card, and end the turn only once one is paid for" {
  app = after_keys("1h{enter}1p131")
  expect app.game.turns[4].peeks == [3, 1] and app.game.market.cash(:you) == 494
  expect app.notice == "There's no card there that you don't already know."
  expect after_keys("1h{enter}1p1{enter}").prompt == :rival(:vera)
  expect after_keys("1h{enter}1p{enter}").prompt == :action
}

test "ten rounds bring the bell, and then the tape runs out a card at a time" {
  var app = after_keys(to_the_bell)
  expect app.prompt == :bell
  printed = app.game.tape.printed
  app.advance()
  expect app.game.tape.printed == printed + 1
  app.confirm()
  expect app.prompt == :over and app.game.tape.printed == 40
}

test "a rival's move is the same whatever is on the cards that they haven't seen" (
  seed: Int,
  choices: [u8; 10],
) {
  var app = App.new(seed)
  for choice in choices {
    type_keys(edit app, whole_turn(choice))
    while app.prompt is :rival(broker) {
      var twin = with_other_secrets(app, broker)
      app.advance()
      twin.advance()
      expect twin.game.turns == app.game.turns
      expect twin.game.tape.cards.last() == app.game.tape.cards.last()
    }
  }

  expect app.prompt == :bell
}

test "a rival's move leaves no trace of their cards in the dice" (seed: Int, choices: [u8; 10]) {
  var app = App.new(seed)
  for choice in choices {
    type_keys(edit app, whole_turn(choice))
    while app.prompt is :rival(_) {
      var twin = with_other_secrets(app, :you)
      app.advance()
      twin.advance()
      expect twin.rivals_rng.stand_in() == app.rivals_rng.stand_in()
    }
  }
}

test "Vera never trades against her own card, whatever the player does" (
  seed: Int,
  choices: [u8; 10],
) {
  var app = App.new(seed)
  for choice in choices { type_keys(edit app, whole_turn(choice) + enter) }

  for number in 1..40 by 4 {
    card = app.game.tape.cards[number]
    trade = app.game.turns[number].trade else continue
    expect trade.company != card.company or (trade.side == :buy) == (card.change > 0)
  }
}

test "Finn's trade doesn't depend on a card that only Vera has seen" {
  var app = App.new(25)
  type_keys(edit app, "1h")
  app.advance()
  expect app.game.tape.cards[1] == Card { company: :pickle, change: -12 }

  milder = Card { company: :pickle, change: -4 }
  var twin = App { ..app, game: game.with_newest_card(app.game, milder) }
  app.confirm()
  twin.confirm()
  expect Seat.of(twin.game, :finn).evidence.cards == Seat.of(app.game, :finn).evidence.cards
  expect twin.game.turns[..3] == app.game.turns[..3]
  expect twin.game.turns[3] == app.game.turns[3]
}

// Each plants a card, and stops short of ending the turn or paying for anything.
const false_starts: List<Text> = ["1", "2b", "3s", "1b2", "2s3", "3p"]

test "cards that are taken back leave no trace in the game or the dice" (
  seed: Int,
  choices: [(u8, u8); 10],
) {
  var app = App.new(seed), direct = App.new(seed)
  for (slip, choice) in choices {
    turn = whole_turn(choice)
    type_keys(edit app, "{false_starts[slip % false_starts.size]}u{turn}{enter}")
    type_keys(edit direct, "{turn}{enter}")
    expect app.game == direct.game and app.prompt == direct.prompt
    expect app.rivals_rng.stand_in() == direct.rivals_rng.stand_in()
  }
}
