// What the screen shows, and what each key does.
import extra/term_ui as ui
import extra/tui { Key }
import ./app { App }
import ./dashboard
import ./pages
import ./raid as raids { Raid }
import ./report
import ./scene { Camera }
import ./widgets { centered, key_help_line }

const min_columns = 80
const min_rows = 24
const tiles_per_look = 6

// For this long after the end, a q may still have been meant for the raid.
const quit_delay = 1s

// The view stops this many columns past the kitchen.
const wall_shown = 4

// How far across the screen the family is, in percent, at each end of the house.
const family_at_the_door = 15
const family_at_the_far_wall = 95

// This runs again after every key or timer, so change the state only inside a handler, such as
// `if ui.is_pressed(…)` or `if ui.every(…)`.
pub fn show(edit app: App) {
  note_the_end(edit app)
  quit_key(edit app)
  ui.with_size((columns, rows) => {
    fits = columns >= min_columns and rows >= min_rows
    keep_time(edit app, is_in_sight: fits)
    if fits {
      ui.spacer()
      show_screen(edit app)
      ui.spacer()
    } else {
      ask_for_room(app)
    }
  })
}

// Notes when a raid or a practice ends, since q has to wait after that.
fn note_the_end(edit app: App) {
  is_over = app.screen is :counting(_) | :judged(_)
  if ui.has_changed("over", "{is_over}") and is_over { app.ended_at = ui.elapsed() }
}

// Ticks pass only in play or in the count, and only while the player can see. The tick's timer
// starts afresh after each stop, so a stop in play is charged for the tick that it cuts short.
fn keep_time(edit app: App, is_in_sight: Bool) {
  is_in_play = is_in_sight and app.screen is :playing
  if ui.has_changed("in play", "{is_in_play}") and not is_in_play { app.round_up_tick() }

  is_ticking = is_in_sight and app.screen is :playing | :counting(_)
  if is_ticking and ui.every("tick", raids.tick) { app.advance() }
}

fn ask_for_room(app: App) {
  q = if app.screen is :playing { "q twice" } else { "q" }
  ui.text("Make the window at least {min_columns} by {min_rows} to play, or press {q} to quit.")
}

fn show_screen(edit app: App) {
  match app.screen {
    :menu => {
      pages.menu(app)
      menu_keys(edit app)
    }
    :playing => {
      raid = app.current_raid()
      floor(app, scene.dog_column(raid), app.lead)
      centered(min_columns, () => {
        dashboard.status(raid)
        if app.practice is some(practice) { dashboard.outlook(practice) }
        dashboard.gaits(raid)
        dashboard.mud(raid)
      })

      raid_keys(edit app)
    }
    :paused => {
      pages.pause(app.is_practice())
      if is_letter_pressed('p') or ui.is_pressed(:escape) { app.screen = :playing }
      leaving_keys(edit app, ("p", "carry on"))
    }
    :counting(result) => {
      inspected_floor(app)
      centered(min_columns, () => report.count_so_far(app))
      if ui.is_pressed(:enter) { app.screen = :judged(result) }
      leaving_keys(edit app, ("Enter", "skip"))
    }
    :judged(result) => {
      inspected_floor(app)
      centered(min_columns, () => report.show(app, result))
      if ui.is_pressed(:left) { app.look_along(-tiles_per_look) }
      if ui.is_pressed(:right) { app.look_along(tiles_per_look) }
      leaving_keys(edit app, ("← →", "look along the trail"))
    }
  }
}

// Draws the floor so that `column` is this many percent of the way across the screen, unless
// that would look past the far wall.
fn floor(app: App, column: Int, percent: Int) {
  raid = app.current_raid()
  dashboard.header(raid, app.is_practice())
  dashboard.map(raid)
  ui.canvas(height: :fixed(scene.height), (edit frame) => {
    at_far_wall = 2 * raid.house.length() + wall_shown - frame.columns
    camera = Camera { left: min(column - frame.columns * percent / 100, at_far_wall) }
    scene.draw(edit frame, raid, camera)
    scene.draw_slips(edit frame, raid.house, app.slips(), camera)
  })
}

// The family crosses the screen as it crosses the house, so the view moves the whole way.
fn inspected_floor(app: App) {
  span = family_at_the_far_wall - family_at_the_door
  percent = family_at_the_door + span * app.inspected / app.raid.house.length()
  floor(app, 2 * app.inspected, percent)
}

// A capital does what its small letter does, since Caps Lock may be on.
fn is_letter_pressed(letter: Char) -> Bool {
  ui.is_pressed(:char(letter)) or ui.is_pressed(:char(letter.upper_ascii()))
}

// This is the only handler of q, on any screen and in any window. It's beside the gait keys, so it
// takes a second press to give up a raid.
fn quit_key(edit app: App) {
  if not is_letter_pressed('q') { return }

  match app.screen {
    :menu | :paused => ui.quit()
    :playing => app.screen = :paused
    :counting(_) | :judged(_) => if ui.elapsed() - app.ended_at >= quit_delay { ui.quit() }
  }
}

fn menu_keys(edit app: App) {
  if ui.is_pressed(:up) { app.choose_house(-1) }
  if ui.is_pressed(:down) { app.choose_house(1) }
  if ui.is_pressed(:enter) or ui.is_pressed(:char(' ')) { app.start() }
  key_help_line([("↑ ↓", "choose"), ("Enter", "play"), ("q", "quit")])
}

fn raid_keys(edit app: App) {
  if is_letter_pressed('p') or ui.is_pressed(:escape) { app.screen = :paused }

  if edit app.practice is some(practice) {
    if is_letter_pressed('s') { practice.sniff() }
    if is_letter_pressed('b') { practice.undo_stride() }
  } else if is_letter_pressed('t') {
    app.turn_for_home()
  }

  edit raid = app.current_raid()
  if ui.is_pressed(:char(' ')) { raid.go_or_sit() }
  if ui.is_pressed(:up) { raid.steer_up() }
  if ui.is_pressed(:down) { raid.steer_down() }
  if ui.is_pressed(:char('1')) { raid.pace.gait = :walk }
  if ui.is_pressed(:char('2')) { raid.pace.gait = :trot }
  if ui.is_pressed(:char('3')) { raid.pace.gait = :bound }

  // An arrow pushes the paws its own way, so the two swap at the turn.
  (ahead, behind): (Key, Key) = if raid.heading is :out { (:right, :left) } else { (:left, :right) }

  if ui.is_pressed(ahead) { raid.pace.length = raid.pace.length.longer() }
  if ui.is_pressed(behind) { raid.pace.length = raid.pace.length.shorter() }

  var help: List<(Str, Str)> = [
    ("1 2 3", "gait"),
    ("← →", "stride"),
    ("↑ ↓", "lane"),
    ("Space", "go/sit"),
  ]
  if not app.is_practice() { help.push(("t", "turn")) }
  help.push(("p", "pause"))
  key_help_line(help)
}

// `first` is the help for the screen's own key.
fn leaving_keys(edit app: App, first: (Str, Str)) {
  if is_letter_pressed('h') { app.start_practice() }
  if is_letter_pressed('r') { app.start() }
  if is_letter_pressed('m') { app.screen = :menu }

  again: List<(Str, Str)> = if app.is_practice() {
    [("h", "practice again"), ("r", "real raid")]
  } else if app.guide() is not none {
    [("h", "practice"), ("r", "try again")]
  } else {
    [("r", "try again")]
  }

  key_help_line([first] + again + [("m", "menu"), ("q", "quit")])
}
