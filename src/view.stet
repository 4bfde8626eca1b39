// What the screen shows, and what each key does.
import extra/term_ui as ui
import ./app { App }
import ./dashboard
import ./raid as raids { Raid }
import ./report
import ./scene { Camera }
import ./verdict

const tiles_per_look = 6

// This runs again after every key or timer, so change the state only inside a handler, such as
// `if ui.is_pressed(…)` or `if ui.every(…)`.
pub fn show(edit app: App) {
  if ui.every("tick", raids.tick) { app.advance() }

  dashboard.header(app.raid)
  dashboard.map(app.raid)
  if verdict.of(app.raid) is some(result) {
    floor(app.raid, 2 * app.inspected, 50)
    report.show(app, result)
    report_keys(edit app)
  } else {
    floor(app.raid, scene.dog_column(app.raid), app.lead)
    dashboard.status(app.raid)
    dashboard.gaits(app.raid)
    dashboard.mud(app.raid)
    raid_keys(edit app.raid)
  }

  if ui.is_pressed(:char('r'), help: "start again") { app = App.new() }
  if ui.is_pressed(:char('q'), help: "quit") { ui.quit() }
  ui.key_help()
}

// Draws the floor so that `column` is this many percent of the way across the screen.
fn floor(raid: Raid, column: Int, percent: Int) {
  ui.canvas(height: :fixed(scene.height), (edit frame) => {
    scene.draw(edit frame, raid, Camera { left: column - frame.columns * percent / 100 })
  })
}

fn report_keys(edit app: App) {
  if app.is_counting and ui.is_pressed(:enter, help: "skip") { app.is_counting = false }
  if ui.is_pressed(:left, help: "look back") { app.look_along(-tiles_per_look) }
  if ui.is_pressed(:right, help: "look on") { app.look_along(tiles_per_look) }
}

fn raid_keys(edit raid: Raid) {
  if ui.is_pressed(:char(' '), help: "go or sit") { raid.go_or_sit() }
  if ui.is_pressed(:char('t'), help: "turn") { raid.turn() }
  if ui.is_pressed(:up) { raid.steer_up() }
  if ui.is_pressed(:down) { raid.steer_down() }
  if ui.is_pressed(:char('1')) { raid.pace.gait = :walk }
  if ui.is_pressed(:char('2')) { raid.pace.gait = :trot }
  if ui.is_pressed(:char('3')) { raid.pace.gait = :bound }

  // An arrow pushes the paws its own way, so the two swap at the turn.
  is_out = raid.heading is :out
  if ui.is_pressed(if is_out { :right } else { :left }) {
    raid.pace.stride = raid.pace.stride.longer()
  }

  if ui.is_pressed(if is_out { :left } else { :right }) {
    raid.pace.stride = raid.pace.stride.shorter()
  }
}
