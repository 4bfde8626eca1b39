// What the screen shows, and what each key does.
import extra/term_ui as ui
import ./app { App }
import ./dashboard
import ./raid as raids { Raid }
import ./scene { Camera }

// This runs again after every key or timer, so change the state only inside a handler, such as
// `if ui.is_pressed(…)` or `if ui.every(…)`.
pub fn show(edit app: App) {
  if ui.every("tick", raids.tick) { app.advance() }

  dashboard.header(app.raid)
  dashboard.map(app.raid)
  ui.canvas(height: :fixed(scene.height), (edit frame) => {
    camera = Camera { left: scene.dog_column(app.raid) - frame.columns * app.lead / 100 }
    scene.draw(edit frame, app.raid, camera)
  })

  dashboard.status(app.raid)
  dashboard.gaits(app.raid)
  dashboard.mud(app.raid)
  raid_keys(edit app.raid)
  if ui.is_pressed(:char('q'), help: "quit") { ui.quit() }
  ui.key_help()
}

fn raid_keys(edit raid: Raid) {
  if ui.is_pressed(:char(' '), help: "go or sit") { raid.go_or_sit() }
  if ui.is_pressed(:char('t'), help: "turn") { raid.turn() }
  if ui.is_pressed(:up) { raid.steer_up() }
  if ui.is_pressed(:down) { raid.steer_down() }
  if ui.is_pressed(:char('1')) { raid.pace.gait = :walk }
  if ui.is_pressed(:char('2')) { raid.pace.gait = :trot }
  if ui.is_pressed(:char('3')) { raid.pace.gait = :bound }

  // An arrow pushes the paws its own way, so the two swap at the turn.
  is_out = raid.heading is :out
  if ui.is_pressed(if is_out { :right } else { :left }) {
    raid.pace.stride = raid.pace.stride.longer()
  }

  if ui.is_pressed(if is_out { :left } else { :right }) {
    raid.pace.stride = raid.pace.stride.shorter()
  }
}
