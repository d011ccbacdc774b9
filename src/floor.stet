// Draws the trading floor from one broker's seat: prices and holdings, the tape, the latest news,
// their hand and the prompt.
import extra/tui { Frame, Style }
import ./app { Prompt }
import ./game { Game, Turn }
import ./look { bold, dollars, faint, plain, put_card, put_right, put_rule, signed }
import ./market { Broker }
import ./news { Card, Company }
import ./prompts
import ./seat { Evidence, Seat }
import ./tape

const board_row = 1
const tape_row = 7
const news_row = 14
const hand_row = 18
const card_columns = 6
const news_shown = 3
const squeeze_mark = "!"

// This isn't given the App, which holds the hidden cards.
pub fn draw(seat: Seat, prompt: Prompt, notice: Str, is_quitting: Bool) -> Frame {
  time = match seat.phase {
    :planting | :dealing => "Round {game.round_of(seat.finished_turns)} of {game.rounds}"
    :running_out | :closed => "Closing bell"
  }

  var page = look.new_page("{time}   t past news   ? rules   q quit")
  draw_prices(edit page, seat)
  for broker in Broker.all { draw_account(edit page, seat, broker) }
  draw_account_notes(edit page, seat)
  draw_tape(edit page, seat, is_peeking: prompt == :peek)
  draw_news(edit page, seat)
  draw_hand(edit page, seat)
  if is_quitting {
    prompts.draw_quit_question(edit page)
  } else {
    prompts.draw(edit page, prompt, notice, seat)
  }

  page
}

fn draw_prices(edit frame: Frame, seat: Seat) {
  frame.put(22, board_row, "Ticker  You know  For sale", faint)
  for index, company in Company.all {
    row = board_row + 1 + index
    frame.put(1, row, company.symbol, look.company_style(company))
    frame.append(" {company.title}", plain)
    put_right(edit frame, 28, row, dollars(seat.evidence.price(company)), bold)
    change = seat.price_change(company)
    frame.append(arrow(change), look.change_style(change))

    inside = seat.evidence.inside_news(company)
    put_right(
      edit frame,
      38,
      row,
      if inside == 0 { "·" } else { signed(inside) },
      look.change_style(inside),
    )
    put_right(edit frame, 48, row, "{seat.market.shares_for_sale(company)}", plain)
  }

  put_right(edit frame, 47, board_row + 4, "Cash", faint)
  put_right(edit frame, 47, board_row + 5, "Worth at the ticker", faint)
}

fn arrow(change: Int) -> Str {
  if change > 0 { "▲" } else if change < 0 { "▼" } else { "" }
}

// **True arrows.** An arrow compares the price with what it was during the player's last finished
// turn, and there's none until they've finished one.
pub proof fn arrows_follow_the_prices(state: Game, company: Company) {
  spec shown = arrow(Seat.of(state, :you).price_change(company))
  spec now = state.tape.prices[Int(company)]

  claim if state.finished_turns() == 0 { shown == "" }
  claim every number, turn in state.turns {
    if state.is_last_finished_turn(:you, number) {
      then = tape.price_after(state.tape.cards[..turn.printed_before], company)
      shown == if now > then { "▲" } else if now < then { "▼" } else { "" }
    }
  }
}

fn draw_account(edit frame: Frame, seat: Seat, broker: Broker) {
  end = 55 + 8 * Int(broker)
  style = Style { bold: broker == seat.evidence.broker }
  put_right(edit frame, end, board_row, broker.title, Style { ..style, underline: true })
  if is_squeezed(seat, broker) { frame.append(squeeze_mark, look.warning) }
  for index, company in Company.all {
    holding = seat.market.holding(broker, company)
    put_right(edit frame, end, board_row + 1 + index, "{holding}", style)
  }

  put_right(edit frame, end, board_row + 4, dollars(seat.market.cash(broker)), style)
  worth = seat.market.worth(broker, seat.evidence.prices)
  put_right(edit frame, end, board_row + 5, dollars(worth), style)
}

fn is_squeezed(seat: Seat, broker: Broker) -> Bool {
  seat.market.spare_cash(broker, seat.evidence.prices) < 0
}

fn draw_account_notes(edit frame: Frame, seat: Seat) {
  if Company.all.any(company => seat.market.owed(seat.evidence.broker, company) > 0) {
    frame.put(1, board_row + 4, "Your spare cash ", faint)
    frame.append(dollars(seat.spare_cash()), bold)
  }

  if Broker.all.any(broker => is_squeezed(seat, broker)) {
    frame.put(1, board_row + 5, "{squeeze_mark} means squeezed", look.warning)
  }
}

// While the broker is peeking, each card that they could pay to see shows its key.
fn draw_tape(edit frame: Frame, seat: Seat, is_peeking: Bool) {
  evidence = seat.evidence
  match seat.phase {
    :planting | :dealing => {
      delay = game.delay_after(evidence.turns[..seat.finished_turns])
      put_rule(
        edit frame,
        tape_row,
        "The tape runs {delay} turns late",
        "oldest first, above each turn's trade",
      )
    }
    :running_out => put_rule(edit frame, tape_row, "The tape is running out")
    :closed => put_rule(edit frame, tape_row, "The tape has run out")
  }

  if evidence.printed < evidence.cards.size { frame.put(1, tape_row + 2, "◀", faint) }
  peek_order = evidence.rival_positions()
  for position in evidence.printed..evidence.cards.size {
    column = 3 + card_columns * (position - evidence.printed)
    key = if is_peeking { peek_order.find(position).map(index => index + 1) } else { none }
    draw_card(edit frame, column, evidence, position, key)

    is_undecided = position >= seat.finished_turns
    draw_deed(edit frame, column, evidence.turns[position], is_undecided)
  }
}

// The top edge names the card's planter, and the bottom edge has the initials of those who peeked.
fn draw_card(edit frame: Frame, column: Int, evidence: Evidence, position: Size, key: Int?) {
  edge = if evidence.cards[position] is none { faint } else { plain }
  frame.put(column, tape_row + 1, "╭────╮", edge)
  frame.put(column + 1, tape_row + 1, game.broker_for(position).title, plain)
  frame.put(column, tape_row + 2, "│░░░░│", edge)
  frame.put(column, tape_row + 3, "│░░░░│", edge)
  frame.put(column, tape_row + 4, "╰────╯", edge)
  frame.put(column + 1, tape_row + 4, peeker_initials(evidence, position), bold)
  if evidence.cards[position] is some(card) {
    frame.put(column + 1, tape_row + 2, "{card.company.symbol} ", look.company_style(card.company))
    frame.put(
      column + 1,
      tape_row + 3,
      signed(card.change).pad_end(4),
      look.change_style(card.change),
    )
  } else if key is some(number) {
    frame.put(column + 1, tape_row + 2, " {number}  ", look.key)
  }
}

fn peeker_initials(evidence: Evidence, position: Size) -> Text {
  var initials = ""
  for number, turn in evidence.turns {
    if turn.peeks.has(position) { initials.add(game.broker_for(number).initial) }
  }

  initials
}

fn draw_deed(edit frame: Frame, column: Int, turn: Turn, is_undecided: Bool) {
  if turn.trade is some(trade) {
    verb = if turn.is_short { "short" } else { trade.side.name }
    frame.put(column + 1, tape_row + 5, verb, look.change_style(trade.side.sign))
    frame.put(column + 1, tape_row + 6, "{trade.shares} ", plain)
    frame.append(trade.company.symbol, Style { color: look.company_color(trade.company) })
  } else {
    deed = if turn.has_peek() { "peek" } else if is_undecided { "…" } else { "hold" }
    frame.put(column + 1, tape_row + 5, deed, faint)
  }
}

fn draw_news(edit frame: Frame, seat: Seat) {
  put_rule(edit frame, news_row, "Just printed", "newest first")
  left_out = seat.printed_news.size - seat.printed_by_last_turn() - news_shown
  if left_out > 0 {
    frame.append("· leaves out {left_out.with_noun("new card", "new cards")}: press t ", bold)
  }

  if seat.printed_news.is_empty() { frame.put(5, news_row + 1, "Nothing yet.", faint) }
  for age, card in seat.printed_news.last_items(news_shown).reversed() {
    row = news_row + 1 + age
    position = seat.printed_news.size - 1 - age
    draw_headline(edit frame, row, card, Style { bold: age == 0 })
    look.put_planter(edit frame, 55, row, position, card, seat.evidence.turns[position])
  }
}

fn draw_hand(edit frame: Frame, seat: Seat) {
  put_rule(edit frame, hand_row, "Your hand")
  is_choosing =
    seat.phase == :planting and game.broker_for(seat.finished_turns) == seat.evidence.broker
  for slot, place in seat.hand {
    card = place else continue
    if is_choosing { frame.put(1, hand_row + 1 + slot, " {slot + 1} ", look.key) }
    draw_headline(edit frame, hand_row + 1 + slot, card, plain)
  }
}

fn draw_headline(edit frame: Frame, row: Int, card: Card, style: Style) {
  put_card(edit frame, 5, row, card)
  frame.put(14, row, card.headline(), style)
}
