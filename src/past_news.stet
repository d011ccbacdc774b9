// Draws the page that lists the printed cards. It's given no face-down card, not even the player's.
import extra/tui { Frame }
import ./game { Turn }
import ./look { append_key, bold, faint, plain, put_right }
import ./news { Card }

const first_row = 2
const list_rows = 20

// The longest headline and the longest deed just fit, with a space between them.
const card_column = 7
const headline_column = 15
const planter_column = 56

// How many cards are above the top of the list after it moves by this many, stopping at either end.
pub fn scroll(skipped: Size, step: Int, card_count: Size) -> Size {
  (skipped + step).clamp(0, max(card_count - list_rows, 0))
}

// `printed` is in the tape's order, and those from the position `first_new` on are marked as new.
pub fn draw(printed: [Card], turns: [Turn], first_new: Size, skipped: Size) -> Frame {
  var page = look.new_page("Past news, newest first")
  draw_list(edit page, printed, turns, first_new, skipped)
  look.begin_keys(edit page)
  append_key(edit page, "↑ ↓", "scroll")
  append_key(edit page, "Esc", "back")
  append_key(edit page, "q", "quit")
  page
}

fn draw_list(edit frame: Frame, printed: [Card], turns: [Turn], first_new: Size, skipped: Size) {
  if printed.is_empty() {
    return frame.put(card_column, first_row, "Nothing yet.", faint)
  }

  put_right(edit frame, card_column - 1, first_row - 1, "Round", faint)
  frame.put(card_column, first_row - 1, "News", faint)
  frame.put(planter_column, first_row - 1, "Planted by", faint)
  end = min(skipped + list_rows, printed.size)
  for age in skipped..end {
    row = first_row + age - skipped
    position = printed.size - 1 - age
    card = printed[position]
    if position >= first_new { frame.put(0, row, "NEW", bold) }
    put_right(edit frame, card_column - 1, row, "{game.round_of(position)}", plain)
    look.put_card(edit frame, card_column, row, card)
    frame.put(headline_column, row, card.headline(), plain)
    look.put_planter(edit frame, planter_column, row, position, card, turns[position])
  }

  more_row = first_row + list_rows
  if skipped > 0 { frame.put(card_column, more_row, "↑ {skipped} newer", bold) }
  if end < printed.size {
    frame.put(card_column + 13, more_row, "↓ {printed.size - end} older", bold)
  }
}
