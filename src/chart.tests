import ./helpers/wording { deed_on, names }
import ./game { Move }
import ./helpers/scripted { attempt, buy, computer_game, finish, hold_for, take_turn }

fn chart_lines(state: Game, company: Company, selected: Size, rows: Size = 24) -> List<Text> {
  if state.phase != :closed { panic("the test should have finished the game") }
  draw(state, 1, company, selected, rows).text().lines().map(line => "{line}")
}

// You bluff on a pickle card in round 1, and Otto and Finn both peek at it.
fn bluffed_game() -> Game {
  var state = Game.new(1)
  state.play(:plant(2))
  state.play(:trade(buy(9, :pickle)))
  hold_for(edit state, 1)
  take_turn(edit state, [:peek(0), :end_turn])
  take_turn(edit state, [:peek(0), :end_turn])
  finish(edit state)
  state
}

test "the chart shows the standings, the prices and who knew each card" {
  expected = """
      1. Vera $1,465      2. Otto $1,462      2. Finn $1,462      4. You $1,447
    ─ Who knew what when about Peerless Pickle ─── ZEP $77 ── PKL $48 ── RAD $68 ───
          $58 │                                      •
              │                                            ─── the ticker's price
          $50 │──────╮  ╭─╮                 ••••  ╭───╮    ••• had it been on time
              │ ••   │╭─╯ │                       │•• │╭   V━━ Vera plants a card
              │•    •╰╯   ╰╮                    ••│   ╰╯   ━O━ Otto peeks at it
              │      ••••••╰───────╮••   ╭──╮     │        ━━● everyone knows
          $34 │              ••••••╰─────╯••╰─────╯
        round └1───2───3───4───5───6───7───8───9───10──bell
    ▶ PKL  -8  Y━OF━━● ·   ·   ·   ·   ·   ·   ·   ·   ·   You bought 9 PKL BLUFF
      PKL  +3  ·V━━━━━●·   ·   ·   ·   ·   ·   ·   ·   ·   Vera held
      PKL  +6  ·  F━━━━━●  ·   ·   ·   ·   ·   ·   ·   ·   Finn peeked
      PKL  -7  ·   ·V━━━━━●·   ·   ·   ·   ·   ·   ·   ·   Vera held
      PKL  -5  ·   · O━━━━━●   ·   ·   ·   ·   ·   ·   ·   Otto held
      PKL  -2  ·   ·   ·V━━━━━●·   ·   ·   ·   ·   ·   ·   Vera held
      PKL  -3  ·   ·   ·   · O━━━━━●   ·   ·   ·   ·   ·   Otto held
      PKL  +4  ·   ·   ·   ·   ·   Y━━━━━● ·   ·   ·   ·   You held
      PKL  -4  ·   ·   ·   ·   ·   ·  F━━━━━●  ·   ·   ·   Finn held
    ↓ PKL +15  ·   ·   ·   ·   ·   ·   ·   ·V━━━━━●·   ·   Vera held
    ─ Founder forgets the secret recipe · card 1 of 14 ─────────────────────────────
      You planted it in round 1. Otto and Finn peeked. Public in round 2.
    """
  expect chart_lines(bluffed_game(), :pickle, 0)[1..23].join("\n") == expected
}

test "any card can be selected, and its row marks who knew it when" (
  seed: Int,
  moves: List<Move>,
  extra_rows: u8,
) {
  set_time_limit(120s)
  var state = Game.new(seed)
  for move in moves { attempt(edit state, move) }
  finish(edit state)
  company = Company.all[seed.floor_mod(3)]
  for index, story in history.stories(state, company) {
    lines = chart_lines(state, company, index, rows: 24 + extra_rows % 13)
    row = lines.first_where(line => line.starts_with("▶")) else panic("no row is selected")
    cells = row.char_list()[first_column..]
    expect "{cells[story.planted_on]}" == ["Y", "V", "O", "F"][story.planted_on % 4]
    expect story.peeks.all(peek => "{cells[peek.turn]}" == peek.broker.initial)
    expect cells[..=history.bell].count(cell => cell is 'A'..='Z') == 1 + story.peeks.size
    expect cells[story.public_on] == '●'
    expect lines.any(line => line.contains(story.card.headline()))
  }
}

test "a card's row and its sentence say what happened, however far the chart has scrolled" {
  state = computer_game(each(1..=4))
  company = each(Company.all)
  for index, story in history.stories(state, company) {
    lines = chart_lines(state, company, index)
    row = lines.first_where(line => line.starts_with("▶")) else panic("no row is selected")
    planter = names[story.planted_on % 4]
    expect row.words().get(1) == company.symbol
    expect row.words().get(2) is some(change) and change.to_int() == Int(story.card.change)
    expect row.ends_with(" {planter} {deed_on(state, story.planted_on)}")

    [planted, peeked, public, ""] = lines[22].split('.').list() else panic("it has three sentences")
    expect planted == "  {planter} planted it in round {story.planted_on / 4 + 1}"
    for broker, name in names {
      expect peeked.contains(name) == story.peeks.any(peek => peek.turn % 4 == broker)
    }

    time: Text = if story.public_on == 40 {
      "at the bell"
    } else {
      "in round {story.public_on / 4 + 1}"
    }

    expect public == " Public {time}"
  }
}

fn axis_price(line: Str) -> Int? { (try line.words().first()).trim_prefix("$").to_int() }

test "each turn's prices are drawn where the axis says that they belong" {
  state = computer_game(each(1..=4))
  company = each(Company.all)
  lines = chart_lines(state, company, 0, rows: each(24, 36))
  axis_row = lines.find_where(line => line.contains("round └")) else panic("there's no axis")
  plot = lines[price_row..axis_row]
  high = axis_price(plot[0]) else panic("the top has no price")
  low = axis_price(plot[plot.size - 1]) else panic("the bottom has no price")
  for turn, quote in history.quotes(state, company) {
    column = plot.map(line => line.char_list().get(first_column + turn) else ' ')
    rows = [quote.ticker, quote.on_time].map(price => {
      (F64((high - price) * (plot.size - 1)) / F64(high - low)).round().to_int()
        else panic("it's small")
    })

    // The ticker's line leaves the column to the right on its row, and covers a dot that's in its
    // way.
    expect column[rows[0]] is '─' | '╭' | '╰'
    expect column[rows[1]] != ' '
    for row, cell in column { expect cell != '•' or row == rows[1] }
  }
}

test "the verdict names everyone who's first" {
  first = Standing { broker: :you, worth: 9, place: 1 }
  otto = Standing { ..first, broker: :otto }
  expect verdict([first, Standing { ..otto, place: 2 }]) == "You win!"
  expect verdict([otto, Standing { ..first, place: 2 }]) == "Otto wins."
  expect verdict([first, Standing { ..first, broker: :vera }, otto]) == "You, Vera and Otto tie."
}
