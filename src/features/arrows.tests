// The arrows beside the prices.
import ../helpers/keystrokes { to_the_final_prices }
import ../helpers/player { Player, holding_until }
import ../helpers/reading { prices_on }
import ../tape

fn expect_arrows(edit player: Player, before: [tape.Price]) {
  expected = [0, 1, 2].map(at => {
    now = player.state.game.tape.prices[at]
    "${now}{["▼", "", "▲"][(now - before[at]).sign() + 1]}"
  })

  expect prices_on(player.screen()) == expected.join(" ")
}

test "in game 7 the arrows show how prices have moved since the player's last turn" {
  expect prices_on(holding_until(3, seed: 7).screen()) == "$50 $50 $50"
  expect prices_on(holding_until(4, seed: 7).screen()) == "$47▼ $40▼ $61▲"
  expect prices_on(holding_until(8, seed: 7).screen()) == "$14▼ $53▲ $37▼"
  expect prices_on(holding_until(9, seed: 7).screen()) == "$27▲ $53 $39▲"

  // RAD has risen overall, though its newest card is a fall.
  expect prices_on(holding_until(10, seed: 7).screen()) == "$31▲ $50▼ $40▲"

  screen = Player.new(seed: 7).press(to_the_final_prices)
  expect screen.contains("The prices are final.") and prices_on(screen) == "$26▼ $70▲ $15▼"
}

test "at every key and move, an arrow says how the price has moved since the player's last turn" (
  seed: Int,
  choices: [u8; 10],
) {
  set_time_limit(120s)
  var player = Player.new(seed: seed)
  player.walk(choices.map(choice => Int(choice)), (edit now, stop) => {
    if now.state.pause is none | some(:quitting) {
      expect_arrows(edit now, stop.tape_last_turn.prices)
    }
  })
}
