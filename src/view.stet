// Puts the pages on the screen, passes keys to `keyboard`, and paces the rivals.
import extra/term_ui as ui
import extra/tui { Frame, Run }
import ./app { App, Pause, Prompt, RulesPage }
import ./chart
import ./floor
import ./keyboard
import ./look { append_key, begin_keys, bold, page_columns, page_rows }
import ./market { Broker, Side }
import ./news { Company }
import ./past_news
import ./rules_page
import ./seat { Seat }
import ./game

// The pause before each move by a rival, and before each card that prints after the bell.
pub const beat = 700ms

const status_row = 22
const quit_question = "Leave this game unfinished?"

pub fn show(edit state: App) {
  ui.with_size((columns, rows) => {
    fits = columns >= page_columns and rows >= page_rows
    ui.intercept_keys(
      event => event is :key(key, mods) and keyboard.handle_key(edit state, key, mods, fits)
    )
    if not fits { return show_too_small(state.pause) }

    if state.is_waiting() and ui.every("beat", beat) { state.advance() }
    ui.canvas((edit frame) => {
      page = draw_page(state, rows)
      frame.put_frame((columns - page.columns) / 2, (rows - page.rows) / 2, page)
    })
  })
}

fn show_too_small(pause: Pause?) {
  if pause != :quitting {
    return ui.text(
      "The game is paused. It needs a terminal of {page_columns} by {page_rows}. Press q to quit."
    )
  }

  // `ui.text` would give up some of the question to an ellipsis.
  text = "{quit_question}\nPress q to quit, or any other key to keep playing."
  ui.canvas((edit frame) => {
    for row, line in tui.wrap([Run { text, style: bold }], frame.columns) {
      frame.put_row(0, row, line)
    }
  })
}

fn draw_page(state: App, rows: Size) -> Frame {
  // The floor is drawn from the player's seat, whoever's turn it is.
  claim before floor.draw(_, shown, _) { shown == Seat.of(state.game, :you) }

  if state.pause is :rules(shown) { return rules_page.draw(shown) }
  if state.pause is :news(skipped) {
    seat = state.seat()
    return past_news.draw(
      seat.printed_news,
      seat.evidence.turns,
      seat.printed_by_last_turn(),
      skipped,
    )
  }

  if state.prompt is :chart(company, selected) and state.game.phase == :closed {
    return chart.draw(state.game, state.seed, company, selected, rows)
  }

  draw_floor(state.seat(), state.prompt, state.notice, state.pause)
}

// **The screen keeps secrets.** Until the tape has run out, no cell or color of the page depends on
// a card that the player hasn't seen.
pub proof fn hidden_cards_never_show(a: App, b: App, rows: Size) {
  require app.differ_only_in_secrets(a, b) and a.game.phase != :closed

  claim if draw_page(a, rows) returns first and draw_page(b, rows) returns second {
    identical(first, second)
  }

  seat.hidden_cards_leave_no_trace(a.game, b.game, :you)
}

// **Past news keeps secrets.** Its page depends on no face-down card, whoever has seen it, and on
// no hand.
pub proof fn past_news_shows_only_printed_cards(a: App, b: App, rows: Size) {
  require a.pause is :news(_) and a.pause == b.pause
  require a.game.turns == b.game.turns and a.game.phase == b.game.phase
  require a.game.tape.cards[..a.game.tape.printed] == b.game.tape.cards[..b.game.tape.printed]

  claim if draw_page(a, rows) returns first and draw_page(b, rows) returns second {
    identical(first, second)
  }
}

// This isn't given the App, which holds the hidden cards.
fn draw_floor(seat: Seat, prompt: Prompt, notice: Str, pause: Pause?) -> Frame {
  time = match seat.current_turn {
    some(turn) => "Round {game.round_of(turn)} of {game.rounds}"
    none => "Closing bell"
  }

  var frame = look.new_page("{time}   t past news   ? rules   q quit")
  floor.draw(edit frame, seat, is_peeking: prompt == :peek)
  if pause == :quitting {
    frame.put(1, status_row, quit_question, bold)
    begin_keys(edit frame)
    append_key(edit frame, "q", "quit")
    append_key(edit frame, "any other key", "keep playing")
    return frame
  }

  if notice.is_empty() {
    frame.put(1, status_row, question(prompt, seat), bold)
  } else {
    frame.put(1, status_row, notice, look.warning)
  }

  draw_keys(edit frame, prompt, seat)
  frame
}

fn question(prompt: Prompt, seat: Seat) -> Text {
  match prompt {
    :card => "Your turn. Which card goes on the tape?"
    :action => "It's face down. Now buy, sell or peek."
    :company(side) => "Which company do you want to {side}?"
    :shares(side, company) => "How many {company.symbol} do you want to {side} at {look.dollars(seat.evidence.price(company))}?"
    :peek => "Which card do you want to see? Each costs {look.dollars(game.peek_fee)}."
    :rival(broker) => rival_status(broker, seat)
    :bell => "The closing bell! Trading is over, and the rest of the news prints."
    :over | :chart(_, _) => "The prices are final."
  }
}

fn rival_status(broker: Broker, seat: Seat) -> Text {
  if seat.phase == :planting { return "{broker.title} is choosing a card…" }
  if seat.has_peeked() {
    "{broker.title} is peeking…"
  } else {
    "{broker.title} plants a card, and eyes the floor…"
  }
}

fn draw_keys(edit frame: Frame, prompt: Prompt, seat: Seat) {
  begin_keys(edit frame)
  match prompt {
    :card => append_key(edit frame, "1-3", "plant a card")
    :action => {
      append_key(edit frame, "b", "buy")
      append_key(edit frame, "s", "sell")
      append_key(edit frame, "p", "peek at {look.dollars(game.peek_fee)} a card")
      append_key(edit frame, "h", "hold")
      append_key(edit frame, "u", "take the card back")
    }
    :company(side) => {
      for index, company in Company.all {
        append_key(edit frame, "{index + 1}", "{company.symbol} (up to {seat.most(side, company)})")
      }

      append_key(edit frame, "Esc", "back")
    }
    :shares(side, company) => draw_share_keys(edit frame, seat, side, company)
    :peek => {
      append_key(edit frame, "1-9", "peek at the card with that number")
      append_key(edit frame, "Enter", if seat.has_peeked() { "end your turn" } else { "back" })
    }
    :rival(_) | :bell | :over => append_key(edit frame, "Enter", "skip ahead")
    :chart(_, _) => {}  // The chart has its own page.
  }
}

fn draw_share_keys(edit frame: Frame, seat: Seat, side: Side, company: Company) {
  most = seat.most(side, company)
  held = seat.market.held(seat.evidence.broker, company)
  meaning: Text = if side == :buy or most <= held {
    "shares"
  } else if held > 0 {
    "shares (more than {held} sells short)"
  } else {
    "shares (any number sells short)"
  }

  append_key(edit frame, if most == 1 { "1" } else { "1-{most}" }, meaning)

  usual = seat.most_stopping_at_zero(side, company)
  verb = match side {
    :buy => if held < 0 { "buy back" } else { "buy" }
    :sell => if held > 0 { "sell" } else { "short" }
  }

  append_key(
    edit frame,
    "Enter",
    "{verb} {usual} for {look.dollars(usual * seat.evidence.price(company))}",
  )
  append_key(edit frame, "Esc", "back")
}
