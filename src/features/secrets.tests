// No screen gives away a hidden card, or the card that the player will draw.
import ../app
import ../game
import ../helpers/keystrokes { backspace, enter, whole_turns }
import ../helpers/player { Player, holding_until, turns_from }
import ../helpers/reading { hand_on }
import ../market { Broker }

// Each is one key, so that no screen of a turn is passed over.
const turn_keys = "123123bspphuut?{enter}{backspace}"

test "no screen before the close depends on a card that the player hasn't seen" {
  seed = each(1..=whole_turns.size)
  size = each((80, 24), (132, 43))
  var player = Player.new(size, seed)
  player.walk(turns_from(seed), (edit now, stop) => {
    if now.state.game.phase == :closed { return }
    var twin = Player.of(app.with_other_secrets(now.state, :you), size)
    expect twin.frame().runs() == now.frame().runs()

    // A key tells the games apart only if it has a hidden card drawn, peeked at or printed.
    key = stop.next_key else return
    var next = Player.of(now.state, size)
    is_same = twin.press("{key}") == next.press("{key}")
    expect is_same == (twin.state.seat() == next.state.seat())
  })
}

test "until the player's turn has ended, no screen depends on the deck" (
  seed: Int,
  rounds_played: u8,
  choices: [u8; 16],
) {
  var player = holding_until(1 + rounds_played % 10, seed)
  var twin = Player.of(app.app_playing(game.with_other_deck(player.state.game)))
  for choice in choices {
    key = "{Char(turn_keys[choice % turn_keys.size])}"
    _ = (player.press(key), twin.press(key))
    if player.state.game.to_move() != :you { return }
    expect twin.frame().runs() == player.frame().runs()
  }
}

test "in game 7, RAD -4 isn't shown until the turn that draws it has ended" {
  var player = Player.new(seed: 7)
  before = player.screen()
  for keys in ["1", "b1"] {
    screen = player.press(keys)
    expect hand_on(screen) == "no card, ZEP +12, RAD +6"
    expect not screen.contains("-4") and not screen.contains("Orchestra")
  }

  expect player.press("u") == before
  screen = player.press("2b19")
  expect screen.contains("Vera is choosing a card") and hand_on(screen) == "RAD +3, RAD -4, RAD +6"
}

test "the player's own hand stays on the screen while a rival moves" {
  var player = Player.new()
  _ = player.press("1h")
  screen = player.wait(each(0, 1))
  expect player.state.prompt == :rival(:vera)
  for broker in Broker.all {
    for place in player.state.game.hands[Int(broker)] {
      card = place else continue
      expect screen.contains(card.headline()) == (broker == :you)
    }
  }

  expect not hand_on(screen).contains("no card")
  for card in player.state.game.tape.cards[1..] { expect not screen.contains(card.headline()) }
}
