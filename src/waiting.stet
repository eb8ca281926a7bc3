// Opening or leaving an egg waits until the save has worked or failed. The view keeps running
// meanwhile, so that "Not saved" can come up.
import extra/term_ui as ui
import ./app { App, Goal }
import ./palette { accent }
import ./saves { Saves }
import ./verdict { judge }

// A quick disk saves in this time, and then no key that was typed ahead is lost to a wait.
const quick_save = 100ms
const poll_interval = 30ms

// The real skeleton isn't shown until the dig's end has been saved, or that has failed.
pub fn open_egg(edit app: App) {
  claim before Saves.flush() {
    last Saves.record(change) returned _ and change is :opened(_)
  }

  claim Saves.flush called and app.phase is :waiting(:compare(_)) and app.screen is :exploring

  verdict = judge(app.game.egg.value, app.game.tags)
  Saves.record(:opened(verdict.score()))
  (app.screen, app.notice) = (:exploring, none)
  save_and(edit app, :compare(verdict))
}

// Every wait begins here.
pub fn save_and(edit app: App, goal: Goal) {
  app.phase = :waiting(goal)
  Saves.flush()

  // Keys that are typed ahead of the comparison are meant to be lost, since they could skip it.
  if goal is not :compare(_) { go_on_if_tried(edit app, quick_save) }
}

// Takes the place of the screen's keys and their hints, for as long as the wait lasts.
pub fn show(edit app: App) {
  is_opening = app.phase is :waiting(:compare(_))
  ui.label(if is_opening { "Opening the egg" } else { "Waiting for the save" }, style: accent)
  if ui.is_pressed(:char('c'), mods: :ctrl) { app.phase = :waiting(:interrupt) }

  // If nothing took Ctrl-Z, the event loop would suspend the game in the middle of the save.
  _ = ui.is_pressed(:char('z'), mods: :ctrl)
  if ui.every("wait", poll_interval) { go_on_if_tried(edit app, 0s) }
}

// Every wait ends here, and its goal is carried out.
fn go_on_if_tried(edit app: App, patience: Duration) {
  // Nothing happens until the save has been tried.
  claim Saves.wait_for_flush returned :tried
    or (identical(app, old app) and ui.quit never called and ui.hand_over never called)
  claim before Saves.enter(_) { Saves.wait_for_flush returned :tried }

  claim if old app.phase is :waiting(:compare(_)) and Saves.wait_for_flush returned :tried {
    app.screen is :revealing(_)
  }

  if Saves.wait_for_flush(patience) is not :tried { return }
  :waiting(goal) = replace(edit app.phase, :playing) else panic("nothing is waiting")
  match goal {
    :compare(verdict) => app.screen = :revealing(verdict)
    :quit_or_ask if Saves.trouble() is not none and not app.game.tags.is_empty() =>
      app.screen = :confirming_quit
    :quit_or_ask | :quit => ui.quit()
    :interrupt => {
      app.phase = :interrupted
      ui.quit()
    }
    :suspend => ui.hand_over()
    :next_egg => app.start_next_egg()
  }
}
