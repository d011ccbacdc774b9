// Chooses the page to show, passes keys to `keyboard`, and paces the rivals.
import extra/term_ui as ui
import extra/tui { Frame }
import ./app { App }
import ./chart
import ./floor
import ./keyboard
import ./look { page_columns, page_rows }
import ./past_news
import ./rules_page
import ./seat { Seat }
import ./too_small

// The pause before each move by a rival, and before each card that prints after the bell.
pub const beat = 700ms

pub fn show(edit state: App) {
  ui.with_size((columns, rows) => {
    fits = columns >= page_columns and rows >= page_rows
    ui.intercept_keys(
      event => event is :key(key, mods) and keyboard.handle_key(edit state, key, mods, fits)
    )
    if not fits { return too_small.show(is_quitting: state.pause == :quitting) }

    if state.is_waiting() and ui.every("beat", beat) { state.advance() }
    ui.canvas((edit frame) => {
      page = draw_page(state, rows)
      frame.put_frame((columns - page.columns) / 2, (rows - page.rows) / 2, page)
    })
  })
}

fn draw_page(state: App, rows: Size) -> Frame {
  // The floor is drawn from the player's seat, whoever's turn it is.
  claim before floor.draw(shown, _, _, _) { shown == Seat.of(state.game, :you) }

  if state.pause is :rules(shown) { return rules_page.draw(shown) }
  if state.pause is :news(skipped) {
    seat = state.seat()
    return past_news.draw(
      seat.printed_news,
      seat.evidence.turns,
      seat.printed_by_last_turn(),
      skipped,
    )
  }

  if state.prompt is :chart(company, selected) and state.game.phase == :closed {
    return chart.draw(state.game, state.seed, company, selected, rows)
  }

  floor.draw(state.seat(), state.prompt, state.notice, is_quitting: state.pause == :quitting)
}

// **The screen keeps secrets.** Until the tape has run out, no cell or color of the page depends on
// a card that the player hasn't seen.
pub proof fn hidden_cards_never_show(a: App, b: App, rows: Size) {
  require app.differ_only_in_secrets(a, b) and a.game.phase != :closed

  claim if draw_page(a, rows) returns first and draw_page(b, rows) returns second {
    identical(first, second)
  }

  seat.hidden_cards_leave_no_trace(a.game, b.game, :you)
}

// **Past news keeps secrets.** Its page depends on no face-down card, whoever has seen it, and on
// no hand.
pub proof fn past_news_shows_only_printed_cards(a: App, b: App, rows: Size) {
  require a.pause is :news(_) and a.pause == b.pause
  require a.game.turns == b.game.turns and a.game.phase == b.game.phase
  require a.game.tape.cards[..a.game.tape.printed] == b.game.tape.cards[..b.game.tape.printed]

  claim if draw_page(a, rows) returns first and draw_page(b, rows) returns second {
    identical(first, second)
  }
}
