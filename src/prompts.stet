// Words the last two rows of the floor: what the player is asked or told, and the keys to answer.
import extra/tui { Frame }
import ./app { Prompt }
import ./game
import ./look { append_key, begin_keys, bold }
import ./market { Broker, Side }
import ./news { Company }
import ./seat { Seat }

const status_row = 22

pub const quit_question = "Leave this game unfinished?"

// A notice takes the question's place, and the keys stay.
pub fn draw(edit frame: Frame, prompt: Prompt, notice: Str, seat: Seat) {
  if notice.is_empty() {
    frame.put(1, status_row, question(prompt, seat), bold)
  } else {
    frame.put(1, status_row, notice, look.warning)
  }

  draw_keys(edit frame, prompt, seat)
}

pub fn draw_quit_question(edit frame: Frame) {
  frame.put(1, status_row, quit_question, bold)
  begin_keys(edit frame)
  append_key(edit frame, "q", "quit")
  append_key(edit frame, "any other key", "keep playing")
}

fn question(prompt: Prompt, seat: Seat) -> Text {
  match prompt {
    :card => "Your turn. Which card goes on the tape?"
    :action => "It's face down. Now buy, sell or peek."
    :company(side) => "Which company do you want to {side}?"
    :shares(side, company) => "How many {company.symbol} do you want to {side} at {look.dollars(seat.evidence.price(company))}?"
    :peek => "Which card do you want to see? Each costs {look.dollars(game.peek_fee)}."
    :rival(broker) => rival_status(broker, seat)
    :bell => "The closing bell! Trading is over, and the rest of the news prints."
    :over | :chart(_, _) => "The prices are final."
  }
}

fn rival_status(broker: Broker, seat: Seat) -> Text {
  if seat.phase == :planting { return "{broker.title} is choosing a card…" }
  if seat.has_peeked() {
    "{broker.title} is peeking…"
  } else {
    "{broker.title} plants a card, and eyes the floor…"
  }
}

fn draw_keys(edit frame: Frame, prompt: Prompt, seat: Seat) {
  begin_keys(edit frame)
  match prompt {
    :card => append_key(edit frame, "1-3", "plant a card")
    :action => {
      append_key(edit frame, "b", "buy")
      append_key(edit frame, "s", "sell")
      append_key(edit frame, "p", "peek at {look.dollars(game.peek_fee)} a card")
      append_key(edit frame, "h", "hold")
      append_key(edit frame, "u", "take the card back")
    }
    :company(side) => {
      for index, company in Company.all {
        append_key(edit frame, "{index + 1}", "{company.symbol} (up to {seat.most(side, company)})")
      }

      append_key(edit frame, "Esc", "back")
    }
    :shares(side, company) => draw_share_keys(edit frame, seat, side, company)
    :peek => {
      append_key(edit frame, "1-9", "peek at the card with that number")
      append_key(edit frame, "Enter", if seat.has_peeked() { "end your turn" } else { "back" })
    }
    :rival(_) | :bell | :over => append_key(edit frame, "Enter", "skip ahead")
    :chart(_, _) => {}  // The chart has its own page.
  }
}

fn draw_share_keys(edit frame: Frame, seat: Seat, side: Side, company: Company) {
  most = seat.most(side, company)
  holding = seat.market.holding(seat.evidence.broker, company)
  meaning: Text = if side == :buy or most <= holding {
    "shares"
  } else if holding > 0 {
    "shares (more than {holding} sells short)"
  } else {
    "shares (any number sells short)"
  }

  append_key(edit frame, if most == 1 { "1" } else { "1-{most}" }, meaning)

  usual = seat.most_stopping_at_zero(side, company)
  verb = match side {
    :buy => if holding < 0 { "buy back" } else { "buy" }
    :sell => if holding > 0 { "sell" } else { "short" }
  }

  append_key(
    edit frame,
    "Enter",
    "{verb} {usual} for {look.dollars(usual * seat.evidence.price(company))}",
  )
  append_key(edit frame, "Esc", "back")
}
