// Draws the house from above: its floor, the prints, the snacks and the dog.
//
// A tile is two cells wide. A "column" here is a column of cells, counted from the back door.
import extra/tui { Color, Frame, Style }
import ./gait { Paw }
import ./house as plans { Ground, House, Snack }
import ./practice { Slip }
import ./raid { Beat, Raid }
import ./stride { Stride }
import ./trail { Heading, Mark, Print, Spot }

// The floor, with a wall above and below it.
pub const height = plans.rows + 2

const white: Color = :rgb(255, 255, 255)

// With 16 colors, a paler fur would be as yellow as the floorboards.
const fur: Color = :rgb(232, 120, 40)
const dark_fur: Color = :rgb(150, 74, 20)
const reused_green: Color = :rgb(10, 130, 50)
const alarm: Color = :rgb(205, 20, 20)

// `left` is the column at the frame's left edge.
pub data Camera { left: Int }

// The column of the dog's shoulders.
pub fn dog_column(raid: Raid) -> Int {
  under_way = raid.under_way else return 2 * raid.edge
  stride = under_way.stride
  2 * stride.from + 2 * (stride.end() - stride.from) * under_way.ticks / under_way.total_ticks()
}

pub fn draw(edit frame: Frame, raid: Raid, camera: Camera) {
  draw_house(edit frame, raid.house, camera)
  for spot, print in raid.trail.prints {
    color = if raid.reused.has(spot) { reused_green } else { print_color(print) }
    put_on_floor(edit frame, raid.house, camera, spot, print_glyph(print.heading), color)
  }

  draw_dog(edit frame, raid, camera)

  // A snack that he hid would look eaten.
  for spot, snack in raid.house.snacks {
    if not raid.loot.has(spot) { draw_snack(edit frame, camera, spot, snack) }
  }

  if raid.current_beat() is some(beat) { draw_splashes(edit frame, beat, camera) }
  if raid.ending is none and not raid.has_no_stride_left() {
    draw_markers(edit frame, raid, camera)
  }
}

// Writes each cost in the wall below the floor, so that it ends with its stride's first tile. It
// keeps the wall's color even where it sticks out over the garden.
pub fn draw_slips(edit frame: Frame, house: House, slips: [Slip], camera: Camera) {
  for slip in slips {
    text = match slip.cost {
      :points(points) => "-{points}"
      :late => "late"
    }

    spot = Spot { x: slip.x, y: plans.rows }
    style = Style { color: white, background: look_of(house, spot).background, bold: true }
    frame.put(2 * (spot.x + 1) - text.size - camera.left, spot.y + 1, text, style)
  }
}

fn Camera.put(self, edit frame: Frame, spot: Spot, text: Str, style: Style) {
  frame.put(2 * spot.x - @left, spot.y + 1, text, style)
}

fn put_on_floor(
  edit frame: Frame,
  house: House,
  camera: Camera,
  spot: Spot,
  text: Str,
  color: Color,
) {
  camera.put(edit frame, spot, text, Style {
    color,
    background: look_of(house, spot).background,
    bold: true,
  })
}

data Look { glyph: Str, color: Color, background: Color }

// Each ground has a texture of its own, so that the game can be played without colors.
fn look_of(house: House, spot: Spot) -> Look {
  is_odd = (spot.x + spot.y).floor_mod(2) == 1
  (glyph, color, background): (Str, Color, Color) = match house.ground(spot) {
    :garden => {
      tuft = if (spot.x * 3 + spot.y * 5).floor_mod(7) == 0 { "\"'" } else { "  " }
      (tuft, :rgb(130, 190, 90), :rgb(52, 104, 48))
    }
    :boards => {
      joint = if (spot.x + spot.y * 4).floor_mod(9) == 0 { "▏ " } else { "  " }
      (
        joint,
        :rgb(206, 184, 146),
        if spot.y % 2 == 0 { :rgb(244, 226, 194) } else { :rgb(237, 217, 183) },
      )
    }
    :rug => ("░░", if is_odd { :rgb(130, 56, 80) } else { :rgb(84, 44, 84) }, :rgb(48, 24, 44))
    :tiles => (
      if is_odd { "  " } else { "˙ " },
      :rgb(190, 205, 214),
      if is_odd { :rgb(240, 245, 247) } else { :rgb(216, 229, 236) },
    )
    :dining_table => (table_glyph(house, spot), :rgb(112, 68, 34), :rgb(200, 160, 112))
    :toy_train =>
      (if spot.y % 4 == 1 { "██" } else { "╞╡" }, :rgb(40, 90, 200), :rgb(244, 226, 194))
    :cat => (cat_glyph(house, spot), white, :rgb(84, 84, 96))
    :wall => ("██", :rgb(88, 80, 92), :rgb(88, 80, 92))
    :sofa => (if spot.x % 3 == 0 { "▌▒" } else { "▒▒" }, :rgb(36, 96, 104), :rgb(70, 150, 156))
    :shelves => (if is_odd { "▌║" } else { "│▐" }, :rgb(214, 170, 100), :rgb(104, 62, 34))
    :counter => (if spot.x % 4 == 0 { "┃▓" } else { "▓▓" }, :rgb(128, 142, 156), :rgb(96, 108, 122))
    :plant => ("♣♣", :rgb(120, 210, 100), :rgb(34, 100, 50))
  }

  Look { glyph, color, background }
}

// A cat is three tiles long.
fn cat_glyph(house: House, spot: Spot) -> Str {
  if house.ground(Spot { ..spot, x: spot.x - 1 }) is not :cat { return "=^" }
  if house.ground(Spot { ..spot, x: spot.x + 1 }) is not :cat { "^=" } else { ".." }
}

// A table is drawn as its outline, so that the prints under it can be seen.
fn table_glyph(house: House, spot: Spot) -> Str {
  is_top = house.ground(Spot { ..spot, y: spot.y - 1 }) is not :dining_table
  is_bottom = house.ground(Spot { ..spot, y: spot.y + 1 }) is not :dining_table
  if house.ground(Spot { ..spot, x: spot.x - 1 }) is not :dining_table {
    if is_top { "╔═" } else if is_bottom { "╚═" } else { "║ " }
  } else if house.ground(Spot { ..spot, x: spot.x + 1 }) is not :dining_table {
    if is_top { "═╗" } else if is_bottom { "═╝" } else { " ║" }
  } else {
    if is_top or is_bottom { "══" } else { "  " }
  }
}

fn draw_house(edit frame: Frame, house: House, camera: Camera) {
  for y in -1..=plans.rows {
    for x in camera.left.floor_div(2)..=(camera.left + frame.columns).floor_div(2) {
      spot = Spot { x, y }
      look = look_of(house, spot)
      camera.put(edit frame, spot, look.glyph, Style {
        color: look.color,
        background: look.background,
      })
    }
  }

  for sign in house.signs {
    put_on_floor(
      edit frame,
      house,
      camera,
      Spot { x: sign.x, y: -1 },
      " {sign.name} ",
      :rgb(240, 232, 220),
    )
  }
}

// A pad, with the toes ahead of it.
fn print_glyph(heading: Heading) -> Str {
  if heading is :out { "●:" } else { ":●" }
}

// Prints get paler as the mud runs out. Those made on the way home could have been avoided.
// These browns are dull enough to come out black or gray with 16 colors. A richer one would be as
// red as a mistake, or as yellow as a table.
fn print_color(print: Print) -> Color {
  if print.heading is :home { return alarm }
  if print.mud > 20 {
    :rgb(56, 42, 34)
  } else if print.mud > 8 {
    :rgb(90, 76, 68)
  } else {
    :rgb(128, 114, 106)
  }
}

table snack_color(snack: Snack) -> Color {
  :biscuit => :rgb(226, 186, 120)
  :cheese  => :rgb(255, 214, 50)
  :sausage => :rgb(244, 130, 96)
  :ham     => :rgb(255, 150, 176)
  :roast   => :rgb(255, 160, 30)
}

fn draw_snack(edit frame: Frame, camera: Camera, spot: Spot, snack: Snack) {
  style = Style { color: :rgb(50, 24, 8), background: snack_color(snack), bold: true }
  label = "{snack.name} {snack.worth}"
  camera.put(edit frame, Spot { ..spot, x: snack.first_column(spot) }, label, style)
}

// A new print is the price of going out, and a mistake on the way home.
table mark_color(mark: Mark, heading: Heading) -> Color {
  :new_print        | :out  => :rgb(150, 96, 40)
  :new_print        | :home => alarm
  :reused           | _     => reused_green
  :hidden or :clean | _     => :rgb(50, 110, 190)
}

pub fn marker_style(mark: Mark, heading: Heading) -> Style {
  Style { color: white, background: mark_color(mark, heading), bold: true }
}

// Lights up each landing for the beat that it's made on.
fn draw_splashes(edit frame: Frame, beat: Beat, camera: Camera) {
  heading = beat.heading
  for landing in beat.landings {
    camera.put(edit frame, landing.spot, print_glyph(heading), marker_style(landing.mark, heading))
  }
}

// Shows where each paw will land in the next stride, in capitals if that makes a new print.
fn draw_markers(edit frame: Frame, raid: Raid, camera: Camera) {
  next = raid.next_stride()
  if next.refusal(raid.house) is not none {
    for paw in Paw.all {
      camera.put(edit frame, next.spot_of(paw), "><", Style {
        color: white,
        background: :rgb(110, 110, 120),
      })
    }

    return
  }

  for landing in raid.forecast() {
    label = if landing.mark is :new_print {
      "{landing.paw.label}"
    } else {
      landing.paw.label.lower_ascii()
    }

    style = marker_style(landing.mark, next.heading)
    camera.put(edit frame, landing.spot, label, style)
  }

  if not next.leaves_the_house() { draw_rings(edit frame, raid, next, camera) }
}

// Shows the stride after `next`, if nothing is changed. A ring is filled where there will be a
// print.
fn draw_rings(edit frame: Frame, raid: Raid, next: Stride, camera: Camera) {
  after = Stride { ..next, from: next.end() }.swerved(raid.house)
  if after.refusal(raid.house) is not none { return }

  // `next` covers other columns, so only the stride under way can still make a print under a ring.
  trail = raid.trail_to_come()
  for paw in Paw.all {
    spot = after.spot_of(paw)
    if trail.prints.has(spot) {
      put_on_floor(edit frame, raid.house, camera, spot, "◉", reused_green)
    } else {
      put_on_floor(edit frame, raid.house, camera, spot, "○", :rgb(140, 130, 130))
    }
  }
}

// The dog faces right in these, and a space lets the floor show through. The three lines are his
// left side, his back and his right side.
table Pose   | lines: [Str; 3] {
  sitting    | ["    ▄▄▄▖▗▄  ", "  ~▐████▌██●", "    ▀▀▀▘▝▀  "]
  left_lead  | ["  ▄▖▄▄▟▘▗▄  ", "~▐██████▌██●", " ▝▜▀▀▀▛ ▝▀  "]
  right_lead | [" ▗▟▄▄▄▙ ▗▄  ", "-▐██████▌██●", "  ▀▘▀▀▜▖▝▀  "]
  stretched  | ["▝▙▄▄▄▄▄▟▗▄  ", "~▐██████▌██●", "▗▛▀▀▀▀▀▜▝▀  "]
  gathered   | ["   ▄▟▙▄▖▗▄  ", " ~▐█████▌██●", "   ▀▜▛▀▘▝▀  "]
}

// In a pose's lines, where the shoulders are and where the head starts.
const shoulders = 10
const head = 8

table mirrored(char: Char) -> Char {
  '▖'  => '▗'
  '▗'  => '▖'
  '▘'  => '▝'
  '▝'  => '▘'
  '▌'  => '▐'
  '▐'  => '▌'
  '▙'  => '▟'
  '▟'  => '▙'
  '▛'  => '▜'
  '▜'  => '▛'
  else => char
}

fn pose_of(raid: Raid) -> Pose {
  under_way = raid.under_way else return :sitting
  beat = under_way.beats_done()
  match under_way.stride.pace.gait {
    :walk => if beat % 2 == 0 { :left_lead } else { :right_lead }
    :trot => if 1 <= beat <= 2 { :right_lead } else { :left_lead }
    :bound => if beat < 2 { :stretched } else { :gathered }
  }
}

fn draw_dog(edit frame: Frame, raid: Raid, camera: Camera) {
  is_out = (raid.under_way?.stride.heading else raid.heading) is :out
  for line_number, line in pose_of(raid).lines {
    y = plans.spine_row(raid.lane) + line_number - 1
    for at, char in line.char_list() {
      column = dog_column(raid) + if is_out { at - shoulders } else { shoulders - at - 1 }
      spot = Spot { x: column.floor_div(2), y }

      // The prints matter more than his outline does.
      if char == ' ' or raid.trail.prints.has(spot) { continue }

      is_back = line_number == 1
      style = if char == '●' {
        Style { color: :rgb(20, 16, 16), background: look_of(raid.house, spot).background }
      } else if at == head and is_back {
        Style { color: alarm, background: fur }
      } else {
        color = if at >= head and not is_back { dark_fur } else { fur }
        Style { color, background: look_of(raid.house, spot).background, bold: true }
      }

      frame.put(column - camera.left, y + 1, "{if is_out { char } else { mirrored(char) }}", style)
    }
  }
}
