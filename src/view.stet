// What the screen shows, and what each key does.
import extra/term_ui as ui
import ./app { App }

// This runs again after every key or timer, so change the state only inside a handler, such as
// `if ui.is_pressed(…)` or `if ui.every(…)`.
pub fn show(edit app: App) {
  ui.panel("{app.pace.gait.title}, {app.pace.stride.name} stride", height: :fill, () => {
    for is_left in [true, false] {
      ui.label(app.pace.track(is_left).map(paw => paw?.label else "· ").join(""))
    }
  })

  if ui.is_pressed(:char('1'), help: "walk") { app.pace.gait = :walk }
  if ui.is_pressed(:char('2'), help: "trot") { app.pace.gait = :trot }
  if ui.is_pressed(:char('3'), help: "bound") { app.pace.gait = :bound }
  if ui.is_pressed(:left, help: "shorter") { app.pace.stride = app.pace.stride.shorter() }
  if ui.is_pressed(:right, help: "longer") { app.pace.stride = app.pace.stride.longer() }
  if ui.is_pressed(:char('q'), help: "quit") { ui.quit() }
  ui.key_help()
}
