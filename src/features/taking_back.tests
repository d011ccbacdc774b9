// Taking a planted card back with u.
import ../helpers/keystrokes { backspace, down, enter, escape, right, to_the_final_prices }
import ../helpers/player { Player, holding_until }
import ../helpers/reading { hand_on, known_on, prices_on, words_on }
import ../helpers/wording { game_7_scores }
import ../news { Card }

test "in game 7, u mends a RAD +3 that was planted by mistake" {
  var player = Player.new(seed: 7)
  before = player.frame().runs()
  expect known_on(player.press("b19")) == "· · +3"

  screen = player.press("u")
  expect player.frame().runs() == before
  expect screen.contains("The tape runs 5 turns late") and screen.contains("Which card goes")
  expect known_on(screen) == "· · ·" and hand_on(screen) == "RAD +3, ZEP +12, RAD +6"

  mended = player.press("2b19")
  state = player.state.game
  expect state.tape.cards == [Card { company: :zeppelin, change: 12 }]
  expect state.market.holding(:you, :zeppelin) == 14 and state.market.cash(:you) == 50
  expect mended.contains("The tape runs 6 turns late")
  expect hand_on(mended) == "RAD +3, RAD -4, RAD +6"
}

test "in game 7, U drops a half-chosen sale, and a second u changes nothing" {
  var player = Player.new(seed: 7)
  before = player.screen()
  expect player.press("1s3").contains("How many RAD do you want to sell")
  expect player.press("U") == before
  state = player.state.game
  expect state.market.holding(:you, :radio) == 5 and state.market.cash(:you) == 500
  expect player.press("u") == before and player.state.game == state
}

test "u brings back the turn's first screen from any prompt or notice, and the game then waits" {
  var player = Player.new()
  before = player.press("1b19{enter}")
  expect player.press(each("1", "2b", "3s1", "1p", "2b22")) != before
  expect player.press("u") == before and player.wait(5) == before
  expect player.press(each(escape, backspace, enter, "h")) == before
}

test "in round 10 of game 7, u takes ZEP +12 out of what the player knows" {
  var player = holding_until(10, seed: 7)
  before = player.screen()
  expect known_on(player.press("2")).starts_with("+6 ")

  screen = player.press("u")
  expect screen == before and known_on(screen).starts_with("-6 ")
  expect screen.contains("Round 10 of 10") and player.state.game.tape.face_down() == 9
  expect prices_on(screen) == "$31▲ $50▼ $40▲"
}

test "game 7 ends the same if two cards are taken back in every round" {
  var player = Player.new(seed: 7), direct = Player.new(seed: 7)
  expect player.press("2u3u1h{enter}".repeat(10) + enter) == direct.press(to_the_final_prices)
  expect player.read_past_news() == direct.read_past_news()
  for key in [enter, "2", "3"] {
    expect player.press(key) == direct.press(key)
    for _ in 0..20 { expect player.press(down) == direct.press(down) }
  }

  screen = player.screen()
  expect game_7_scores.all(score => screen.contains(score))
}

test "in round 2 of game 7, u works at the peek prompt until a peek is paid for" {
  var player = holding_until(2, seed: 7)
  before = player.screen()
  expect player.press(each("1pu", "1p9u")) == before
  expect words_on(before, 5).starts_with("Cash $500 ")
}

test "in game 7, RAD +3 stays on the tape once its turn has ended" {
  var player = Player.new(seed: 7)
  _ = player.press(each("1hu", "1b11u", "1h{enter}u", "1h{enter}2uu"))
  expect player.state.game.tape.cards.first() == Card { company: :radio, change: 3 }
}

test "u does nothing before planting, on a rival's turn, at the bell or on the chart" {
  var player = Player.new(seed: 7)
  loop {
    (screen, state) = (player.screen(), player.state.game)
    expect player.press("u") == screen and player.state.game == state
    match player.state.prompt {
      :card => _ = player.press("1h")
      :chart(_, _) => return
      else => player.state.advance()
    }
  }
}

test "in game 7, u leaves past news open, and takes the card back once that's closed" {
  var player = Player.new(seed: 7)
  before = player.screen()
  planted = player.press("1")
  expect player.press("tu").contains("Past news")
  expect player.press("t") == planted and player.press("u") == before
}

test "u only closes the rules, or calls off quitting" {
  var player = Player.new(seed: 7)
  planted = player.press("1")
  expect player.press(each("?u", "?{right}u", "qu")) == planted
}
