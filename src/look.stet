// Colors, wording and small drawing helpers that the screens share. Color only ever repeats what
// the text says, so the game can be played without it.
import extra/tui { Color, Frame, Style }
import ./estimate
import ./game { Turn }
import ./market { Trade }
import ./news { Card, Company }

pub const page_columns = 80
pub const page_rows = 24

pub const plain = Style {}
pub const bold = Style { bold: true }
pub const faint = Style { dim: true }
pub const key = Style { bold: true, reverse: true }
pub const warning = Style { color: :red, bold: true }

pub table company_color(company: Company) -> Color {
  :zeppelin => :cyan
  :pickle   => :yellow
  :radio    => :magenta
}

pub fn company_style(company: Company) -> Style {
  Style { color: company_color(company), bold: true }
}

pub fn change_style(change: Int) -> Style {
  if change == 0 {
    faint
  } else {
    Style { color: if change > 0 { :green } else { :red } }
  }
}

pub fn signed(change: Int) -> Text {
  if change > 0 { "+{change}" } else { "{change}" }
}

pub fn dollars(amount: Int) -> Text {
  sign = if amount < 0 { "-" } else { "" }
  "{sign}${amount.abs().with_commas()}"
}

fn trade_text(trade: Trade, is_short: Bool) -> Text {
  verb = if is_short { "shorted" } else { trade.side.past_tense }
  "{verb} {trade.shares} {trade.company.symbol}"
}

// Writes text that ends just before this column.
pub fn put_right(edit frame: Frame, end: Int, row: Int, text: Str, style: Style) {
  frame.put(end - text.char_count(), row, text, style)
}

// Writes a card in seven columns, as in "ZEP +12".
pub fn put_card(edit frame: Frame, column: Int, row: Int, card: Card) {
  frame.put(column, row, card.company.symbol, company_style(card.company))
  frame.append(signed(card.change).pad_start(4), change_style(card.change))
}

// Says who planted a card that's now face up, and what they did on that turn.
pub fn put_planter(
  edit frame: Frame,
  column: Int,
  row: Int,
  position: Size,
  card: Card,
  turn: Turn,
) {
  frame.put(column, row, "{game.broker_for(position).title} ", plain)
  if turn.trade is some(trade) {
    frame.append(trade_text(trade, turn.is_short), faint)
    if estimate.tell(card, trade) == :bluff { frame.append(" BLUFF", warning) }
  } else {
    frame.append(if turn.has_peek() { "peeked" } else { "held" }, faint)
  }
}

// A page that's blank but for its title bar.
pub fn new_page(detail: Str, title: Str = "THE TAPE RUNS LATE", rows: Size = page_rows) -> Frame {
  var page = Frame.new((page_columns, rows))
  page.put(0, 0, " {title}".pad_end(page_columns), key)
  put_right(edit page, page_columns - 1, 0, detail, key)
  page
}

pub fn put_rule(edit frame: Frame, row: Int, title: Str, detail: Str = "") {
  frame.put(0, row, "─".repeat(page_columns), faint)
  frame.put(1, row, " {title} ", bold)
  if not detail.is_empty() { frame.append("· {detail} ", faint) }
}

// Moves to the start of the last row, which lists the keys.
pub fn begin_keys(edit frame: Frame) { frame.put(0, frame.rows - 1, " ", plain) }

// Adds a key and what it does to the line that's being written.
pub fn append_key(edit frame: Frame, name: Str, meaning: Str) {
  frame.append(" {name} ", key)
  frame.append(" {meaning}  ", plain)
}
