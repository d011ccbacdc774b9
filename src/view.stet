// What the screen shows, and what each key does.
import extra/term_ui as ui
import ./app { App }
import ./news { Company }

pub fn show(edit _app: App) {
  ui.panel("The Tape Runs Late", height: :fill, () => {
    for company in Company.all { ui.label("{company.symbol} {company.title}") }
  })

  if ui.is_pressed(:char('q'), help: "quit") { ui.quit() }
  ui.key_help()
}
