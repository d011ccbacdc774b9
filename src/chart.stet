// Draws the closing page: the standings, and for one company its price above a row for each of its
// cards. The two charts share a time axis, with a column for each turn.
import extra/tui { Frame, Style }
import ./game { Game, Standing }
import ./history { Quote, Story }
import ./look { append_key, bold, dollars, faint, plain, put_right }
import ./news { Company }
import ./market
import ./tape

const first_column = 11
const side_column = first_column + history.bell + 4
const price_row = 3
const tallest_page = 36

// The standings take three rows, the axis one, and the selected card and the keys three.
const fixed_rows = 7

// The page grows with the terminal's `rows`. `selected` is one of the company's cards.
pub fn draw(state: Game, seed: Int, company: Company, selected: Size, rows: Size) -> Frame {
  proved require state.phase == :closed
  require rows >= look.page_rows

  standings = state.standings()
  title = "CLOSING BELL   {verdict(standings)}"
  var page = look.new_page("Game {seed}", title, min(rows, tallest_page))
  draw_standings(edit page, standings)
  draw_company(edit page, state, company, selected)
  look.begin_keys(edit page)
  append_key(edit page, "← →", "company")
  append_key(edit page, "↑ ↓", "card")
  append_key(edit page, "n", "new game")
  append_key(edit page, "q", "quit")
  page
}

fn draw_company(edit frame: Frame, state: Game, company: Company, selected: Size) {
  proved require state.phase == :closed

  stories = history.stories(state, company)
  chart_rows = frame.rows - fixed_rows
  price_rows = (chart_rows - stories.size).clamp(7, 14)
  draw_tabs(edit frame, state, company)
  draw_prices(edit frame, history.quotes(state, company), price_rows, company)
  draw_legend(edit frame, company)

  axis_row = price_row + price_rows
  draw_axis(edit frame, axis_row)

  // If the cards don't all fit, they scroll to keep the selected one in the middle.
  shown = min(chart_rows - price_rows, stories.size)
  first = (selected - shown / 2).clamp(0, stories.size - shown)
  for index in first..first + shown {
    row = axis_row + 1 + index - first
    story = stories[index]
    draw_story(edit frame, row, story)
    look.put_planter(
      edit frame,
      side_column,
      row,
      story.planted_on,
      story.card,
      state.turns[story.planted_on],
    )
    if index == selected { frame.put(0, row, "▶", bold) }
  }

  if first > 0 { frame.put(0, axis_row + 1, "↑", faint) }
  if first + shown < stories.size { frame.put(0, axis_row + shown, "↓", faint) }
  if stories.get(selected) is some(story) {
    look.put_rule(
      edit frame,
      frame.rows - 3,
      story.card.headline(),
      "card {selected + 1} of {stories.size}",
    )
    frame.put(2, frame.rows - 2, retell(story), plain)
  }
}

pub fn verdict(standings: [Standing]) -> Text {
  winners = standings.filter(standing => standing.place == 1).map(standing => standing.broker)
  match winners {
    [:you] => "You win!"
    [winner] => "{winner.title} wins."
    else => "{listed(winners)} tie."
  }
}

fn listed(brokers: [market.Broker]) -> Text {
  names = brokers.map(broker => "{broker.title}")
  if names.size < 2 { return names.join("") }
  "{names[..names.size - 1].join(", ")} and {names[names.size - 1]}"
}

fn draw_standings(edit frame: Frame, standings: [Standing]) {
  for index, standing in standings {
    text = "{standing.place}. {standing.broker.title} {dollars(standing.worth)}"
    frame.put(2 + 20 * index, 1, text, Style {
      bold: standing.place == 1,
      underline: standing.broker == :you,
    })
  }
}

fn draw_tabs(edit frame: Frame, state: Game, shown: Company) {
  look.put_rule(edit frame, 2, "Who knew what when about {shown.title}")
  for index, company in Company.all {
    style = Style { ..look.company_style(company), reverse: company == shown }
    frame.put(46 + 11 * index, 2, " {company.symbol} {dollars(state.tape.price(company))} ", style)
  }
}

fn draw_prices(edit frame: Frame, quotes: [Quote], rows: Int, company: Company) {
  var low = tape.opening_price - 3, high = tape.opening_price + 3
  for quote in quotes {
    (low, high) = (min(low, quote.on_time), max(high, quote.on_time))
  }

  scale = Scale { low, high, rows }
  for row in 0..rows { frame.put(first_column - 1, price_row + row, "│", faint) }
  for price in [tape.opening_price, low, high] {
    put_right(edit frame, first_column - 2, scale.row_of(price), dollars(price).pad_start(4), faint)
  }

  line = Style { color: look.company_color(company) }
  var before = scale.row_of(tape.opening_price)
  for turn, quote in quotes {
    column = first_column + turn
    frame.put(column, scale.row_of(quote.on_time), "•", plain)
    now = scale.row_of(quote.ticker)
    for row in min(before, now)..=max(before, now) {
      frame.put(column, row, stroke(row == before, row == now, now < before), line)
    }

    before = now
  }
}

data Scale { low: Int, high: Int, rows: Int }

fn Scale.row_of(self, price: Int) -> Int {
  span = @high - @low
  price_row + ((@high - price) * (@rows - 1) + span / 2) / span
}

// One cell of a line that enters a column on one row and leaves it on another.
table stroke(enters: Bool, leaves: Bool, rises: Bool) -> Str {
  true  | true  | _     => "─"
  true  | false | true  => "╯"
  true  | false | false => "╮"
  false | true  | true  => "╭"
  false | true  | false => "╰"
  false | false | _     => "│"
}

fn draw_legend(edit frame: Frame, company: Company) {
  frame.put(side_column, price_row + 1, "───", Style { color: look.company_color(company) })
  frame.append(" the ticker's price", faint)
  for index, (sample, meaning) in [
    ("•••", "had it been on time"),
    ("V━━", "Vera plants a card"),
    ("━O━", "Otto peeks at it"),
    ("━━●", "everyone knows"),
  ] {
    frame.put(side_column, price_row + 2 + index, sample, plain)
    frame.append(" {meaning}", faint)
  }
}

fn draw_axis(edit frame: Frame, row: Int) {
  frame.put(4, row, "round └{"─".repeat(history.bell)}bell", faint)
  for round in 0..game.rounds {
    frame.put(first_column + round * game.turns_per_round, row, "{round + 1}", faint)
  }
}

fn draw_story(edit frame: Frame, row: Int, story: Story) {
  look.put_card(edit frame, 2, row, story.card)
  for turn in 0..=history.bell by game.turns_per_round {
    frame.put(first_column + turn, row, "·", faint)
  }

  secret = "━".repeat(story.public_on - story.planted_on)
  frame.put(first_column + story.planted_on, row, "{secret}●", look.change_style(story.card.change))
  frame.put(first_column + story.planted_on, row, game.broker_for(story.planted_on).initial, bold)
  for peek in story.peeks {
    frame.put(first_column + peek.turn, row, peek.broker.initial, bold)
  }
}

fn retell(story: Story) -> Text {
  planter = game.broker_for(story.planted_on)
  peekers = if story.peeks.is_empty() {
    "Nobody"
  } else {
    listed(story.peeks.map(peek => peek.broker))
  }

  "{planter.title} planted it {when(story.planted_on)}. {peekers} peeked. Public {when(story.public_on)}."
}

fn when(turn: Size) -> Text {
  if turn == history.bell { "at the bell" } else { "in round {game.round_of(turn)}" }
}
