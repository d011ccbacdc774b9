// The two pages of rules.
import ../helpers/keystrokes { enter, left, right }
import ../helpers/player { Player }

test "the rules fit on their page, and the game waits while they're read" {
  var player = Player.new()
  lines = player.press("1h?").lines().map(line => "{line}")
  expect lines[..22].any(line => line.ends_with("prints.")) and lines[22] == ""
  expect lines.any(line => line.contains("Press u"))
  expect lines.any(line => line.contains("until you pay for a peek or your turn ends"))
  _ = player.wait(5)
  expect player.state.game.turns.size == 1
  expect player.press(enter).contains("Vera is choosing a card")
}

test "Left and Right turn to the rules on shorting, spare cash and t, which fit their page too" {
  var player = Player.new()
  first = player.press("1h?")
  expect first.contains("page 1 of 2") and first.contains("← →  selling short and past news")

  arrow = each(right, left)
  second = player.press(arrow)
  expect ["page 2 of 2", "you owe the rest", "Spare cash is", "Press t"].all(
    text => second.contains(text)
  )
  expect second.lines()[..22].any(line => line.ends_with("you read.")) and second.lines()[22] == ""
  expect player.wait(5) == second and player.press(arrow) == first

  expect player.press("{arrow}{enter}").contains("Vera is choosing a card")
  expect player.press("?") == first
}
