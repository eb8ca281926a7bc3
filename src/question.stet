// A dialog that takes y or n.
import extra/term_ui as ui

// Returns none until the player says yes or no.
pub fn ask(question: Str, consequence: Str, handle_other_keys: fn()) -> Bool? {
  var answer: Bool? = none
  ui.dialog(question, question, width: :fixed(54), () => {
    ui.text(consequence)
    if ui.is_pressed(:char('y'), help: "yes") { answer = true }
    if ui.is_pressed(:char('n'), help: "no") or ui.is_pressed(:escape) { answer = false }
    handle_other_keys()
    ui.key_help()
  })

  answer
}
