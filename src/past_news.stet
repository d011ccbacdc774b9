// Draws the page that lists the printed cards. It's given no face-down card, not even the player's.
import extra/tui { Frame }
import ./floor
import ./game { Turn }
import ./look { bold, faint, plain, put_right }
import ./news { Card }

const first_row = 2
const list_rows = 20

// The longest headline and the longest deed just fit, with a space between them.
const card_column = 8
const headline_column = 16
const planter_column = 57

// `printed` is in the tape's order, and those from the position `first_new` on are marked as new.
pub fn draw(edit frame: Frame, printed: [Card], turns: [Turn], first_new: Size) {
  if printed.is_empty() {
    return frame.put(card_column, first_row, "Nothing yet.", faint)
  }

  put_right(edit frame, card_column - 1, first_row - 1, "Round", faint)
  frame.put(card_column, first_row - 1, "News", faint)
  frame.put(planter_column, first_row - 1, "Planted by", faint)
  for age in 0..min(list_rows, printed.size) {
    row = first_row + age
    position = printed.size - 1 - age
    card = printed[position]
    if position >= first_new { frame.put(1, row, "NEW", bold) }
    put_right(edit frame, card_column - 1, row, "{game.round_of(position)}", plain)
    look.put_card(edit frame, card_column, row, card)
    frame.put(headline_column, row, card.headline(), plain)
    floor.draw_planter(edit frame, planter_column, row, position, card, turns[position])
  }
}
