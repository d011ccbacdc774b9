// Shows what takes the place of the page while the terminal is too small for it.
import extra/term_ui as ui
import extra/tui { Run }
import ./look { bold, page_columns, page_rows }
import ./prompts { quit_question }

pub fn show(is_quitting: Bool) {
  if not is_quitting {
    return ui.text(
      "The game is paused. It needs a terminal of {page_columns} by {page_rows}. Press q to quit."
    )
  }

  // `ui.text` would give up some of the question to an ellipsis.
  text = "{quit_question}\nPress q to quit, or any other key to keep playing."
  ui.canvas((edit frame) => {
    for row, line in tui.wrap([Run { text, style: bold }], frame.columns) {
      frame.put_row(0, row, line)
    }
  })
}
