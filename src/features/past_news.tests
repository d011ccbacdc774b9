// The page of past news, and the floor's count of the new cards that it leaves out.
import extra/tui
import ../helpers/keystrokes {
  backspace, down, enter, escape, left, right, tab, to_the_chart, up, ways_to_the_floor,
  whole_turns,
}
import ../helpers/player { Player, holding_until, outcome, turns_from }
import ../helpers/reading { cards_on }
import ../helpers/wording { deed_on, names, with_sign }

const usual_heading = "Just printed · newest first"

fn news_heading(screen: Str) -> Text { "{screen.lines()[14].replace("─", "").trim()}" }

fn expect_past_news(edit player: Player, first_new: Size) {
  state = player.state.game
  var expected = List<Text>()
  for position, card in reverse state.tape.cards[..state.tape.printed] {
    mark = if position >= first_new { "NEW " } else { "" }
    news = "{card.company.symbol} {with_sign(card.change)} {card.headline()}"
    deed = "{names[position % 4]} {deed_on(state, position)}"
    expected.push("{mark}{position / 4 + 1} {news} {deed}")
  }

  expect player.read_past_news() == expected

  left_out = expected.count(card => card.starts_with("NEW")) - 3
  heading = news_heading(player.screen())
  expect if left_out > 0 {
    heading.contains("leaves out {left_out} new")
  } else {
    heading == usual_heading
  }
}

test "in round 4 of game 7, t lists five printed cards, and not the player's face-down one" {
  expected = """
     THE TAPE RUNS LATE                                     Past news, newest first
     Round News                                             Planted by
    NEW  2 RAD  -4 Orchestra walks out in mid-waltz         You held
    NEW  1 PKL -10 Blight flattens the cucumber belt        Finn shorted 9 PKL
    NEW  1 ZEP  -3 Ballast dropped on a garden party        Otto bought 9 RAD
    NEW  1 RAD +12 Detroit to put a radio in every car      Vera bought 9 RAD
    NEW  1 RAD  +3 Portable set weighs just forty pounds    You held
    """
  var player = holding_until(4, seed: 7)
  expect player.state.seat().evidence.inside_news(:zeppelin) == -7
  screen = player.press("t")
  expect screen.lines()[..7].join("\n") == expected and cards_on(screen).size == 5

  // Reading the page doesn't clear the marks.
  expect player.press("tt") == screen
}

test "in round 10 of game 7 there are 27 cards, and Down stops at the oldest" {
  var player = holding_until(10, seed: 7)
  top = player.press("t")
  cards = cards_on(top)
  expect cards.size == 20 and top.lines()[22].trim() == "↓ 7 older"
  expect cards.count(card => card.starts_with("NEW")) == 4
  expect cards[0] == "NEW 7 RAD -7 Sunspots drown out the World Series Otto shorted 9 RAD"
  expect player.press(up) == top

  bottom = player.press(down.repeat(7))
  expect cards_on(bottom)[19] == "1 RAD +3 Portable set weighs just forty pounds You held"
  expect bottom.lines()[22].trim() == "↑ 7 newer"
  expect player.press(down.repeat(5)) == bottom
  expect player.press(up).lines()[22].trim() == "↑ 6 newer    ↓ 1 older"

  // It always opens at the newest card.
  expect player.press("tt") == top
}

test "in game 7 the floor says how many new cards it leaves out" {
  headings = [6, 9, 4].map(round => news_heading(holding_until(round, seed: 7).screen()))
  expect headings[0] == "{usual_heading} · leaves out 1 new card: press t"
  expect headings[1] == usual_heading
  expect headings[2] == "{usual_heading} · leaves out 2 new cards: press t"
  expect holding_until(9, seed: 7).read_past_news().count(card => card.starts_with("NEW")) == 3
}

test "all game, past news has just the printed cards, and marks those since the player's last turn" {
  set_time_limit(120s)
  seed = each(1..=whole_turns.size)
  var player = Player.new(seed: seed)
  player.walk(turns_from(seed), (edit now, stop) => {
    if now.state.pause is none { expect_past_news(edit now, stop.tape_last_turn.printed) }
  })

  expect player.read_past_news().size == 40
}

test "with nothing printed the page says so, and Enter goes back without making the trade" {
  var player = Player.new(seed: 7)
  page = player.press("1b2t")
  expect page.contains("Past news") and page.contains("Nothing yet.")
  expect player.press("5") == page
  expect player.press(enter).contains("How many PKL do you want to buy")
  expect player.state.game.market.cash(:you) == 500
}

test "no rival moves while past news is open, and play goes on after it" {
  var player = Player.new(seed: 7)
  _ = player.press("1ht")
  before = player.state.game
  _ = player.wait(8)  // just over five seconds
  expect player.press(escape).contains("Vera is choosing a card") and player.state.game == before
  expect player.wait(1).contains("Vera plants a card")
}

test "the floor names t at each prompt, and each way back from past news does nothing else" {
  var player = Player.new()
  before = player.press(each(ways_to_the_floor))
  state = player.state.game
  expect before.contains("t past news") and player.press("t").contains("Past news")
  _ = player.wait(3)
  expect player.press(each("t", escape, backspace, enter, " ")) == before
  expect player.state.game == state
}

test "keys that neither close past news nor quit leave a short page of it as it is" (
  key: tui.Key,
  mods: tui.Mods,
) {
  if mods == :plain and key is :char('t' | 'T' | ' ' | 'q' | 'Q') | :escape | :backspace | :enter {
    return
  }

  if mods == :ctrl and key is :char('c' | 'h') { return }
  var player = holding_until(4, seed: 7)
  page = player.press("1t")
  player.session.send_event(:key(key, mods))
  expect player.screen() == page and not player.session.has_quit()
}

test "the keys that mean something on the floor do nothing to past news" {
  var player = holding_until(4, seed: 7)
  page = player.press("1t")
  expect player.press(each("?", "1", "b", "s", "p", "h", "n", "u", tab, right, left)) == page
  expect player.press("t").contains("Now buy, sell or peek")
}

test "t does nothing on the chart, and is just another key on the rules and before quitting" {
  way_in = each("1?", "1?{right}", "1q", to_the_chart + down)
  expect outcome(way_in, (80, 24), "t") == outcome(way_in, (80, 24), ".")
}
