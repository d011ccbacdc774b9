// Paying to peek, and what the other keys do before and after that.
import ../helpers/keystrokes { backspace, ctrl_h, enter, escape }
import ../helpers/player { Player, holding_until }
import ../helpers/reading { hand_on, known_on, words_on }

const too_late = "It's too late to take your card back, since you've paid for a peek."
const only_peeking = "You can only peek again, or end your turn with Enter."

test "a peek turns over the card that had its number" {
  var player = Player.new(seed: each(1..=6))

  // Trading makes the tape long. The player holds if a company has sold out.
  for trade in ["b1", "s1", "b2", "s2"] { _ = player.press("1{trade}{enter}{backspace}h{enter}") }
  _ = player.press("1p")
  for number in 1..=player.state.seat().evidence.rival_positions().size {
    faces = player.screen().lines()[9].split_text("││").map(face => "{face}")
    nth = faces.find_where(face => face.contains(" {number} ")) else panic("no card has {number}")
    _ = player.press("{number}")
    expect player.state.game.turns[16].peeks.last() == player.state.game.tape.printed + nth
  }
}

test "in round 2 of game 7, a second peek at a card is refused, and a number on none clears that" {
  var player = holding_until(2, seed: 7)
  peeked = player.press("1p1")
  expect words_on(peeked, 5).starts_with("Cash $497 ")
  expect words_on(player.press("1"), 22) == "There's no card there that you don't already know."
  expect player.press("4") == peeked
}

test "before a paid peek, b, s and h do nothing at the peek prompt" {
  var player = holding_until(2, seed: 7)
  asked = player.press("1p")
  expect player.press(each("b", "s", "h")) == asked
}

test "in round 2 of game 7, u, b, s and h only give a notice once a peek is paid for" {
  var player = holding_until(2, seed: 7)
  peeked = player.press("1p3")
  expect known_on(peeked) == "· · +11" and words_on(peeked, 5).starts_with("Cash $497 ")
  expect words_on(peeked, 9).ends_with("││RAD ││ 2 ││ 1 ││RAD │")
  expect words_on(peeked, 10).ends_with("││+12 ││░░░░││░░░░││-4 │")

  state = player.state.game
  for key in each("ubsh", "UBSH").chars {
    screen = player.press("{key}")
    expect words_on(screen, 22) == if key is 'u' | 'U' { too_late } else { only_peeking }
    expect screen.lines()[..22] == peeked.lines()[..22] and screen.lines()[23] == peeked.lines()[23]
    expect player.state.game == state
  }

  screen = player.press("2")
  expect known_on(screen) == "-3 · +11" and words_on(screen, 5).starts_with("Cash $494 ")
}

test "in round 2 of game 7, ending your peeking is free, and only then is ZEP -7 drawn" {
  var player = holding_until(2, seed: 7)
  peeked = player.press("1p1")
  expect words_on(peeked, 5).starts_with("Cash $497 ")
  expect hand_on(peeked) == "no card, ZEP +12, RAD +6"

  screen = player.press(each(enter, " ", escape, backspace, ctrl_h))
  expect screen.contains("Vera is choosing a card")
    and words_on(screen, 5).starts_with("Cash $497 ")
  expect hand_on(screen) == "ZEP -7, ZEP +12, RAD +6"
  expect [8, 9, 10, 11].map(row => words_on(screen, row)) == [
    "╭You─╮╭Vera╮╭Otto╮╭Finn╮╭You─╮",
    "◀ │RAD ││░░░░││░░░░││PKL ││RAD │",
    "│+3 ││░░░░││░░░░││-10 ││-4 │",
    "╰────╯╰────╯╰────╯╰Y───╯╰────╯",
  ]
}

test "ending your peeking is free in any round, after any peeks" (
  seed: Int,
  rounds_played: u8,
  numbers: List<u8>,
) {
  var player = holding_until(2 + rounds_played % 9, seed)
  _ = player.press("1p" + numbers.first_items(9).map(number => "{1 + number % 9}").join(""))
  before = player.state.game
  _ = player.press(each(enter, " ", escape, backspace))
  expect player.state.game.market == before.market and player.state.game.turns == before.turns
}
