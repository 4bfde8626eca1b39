// What's drawn around the floor: the clock, a map of the house, the gaits and the mud.
import extra/term_ui as ui
import extra/tui { Run, Style }
import ./gait { Gait, Pace, Paw, StrideLength, beats_per_stride }
import ./house { Lane }
import ./practice { Practice }
import ./raid { Raid }
import ./scene
import ./stride { Refusal, Stride }
import ./styles { accent, bad, good, muted, strong }
import ./widgets { clock, key_help }

// The clock turns red from here on.
const last_moments = 20s

pub fn header(raid: Raid, is_practice: Bool) {
  ui.row(gap: 3, padding: (1, 0), () => {
    ui.label(raid.house.name, style: accent)
    if is_practice { ui.label("Practice", style: good) }
    ui.spacer()
    ui.label("Snacks {raid.loot_worth()}")
    ui.label("Prints {raid.trail.count()}")
    match raid.ending {
      some(:got_home) => ui.label("Out with {clock(raid.time_left)} to spare", style: good)
      some(:caught) => ui.label("Too late!", style: bad)
      none => {
        style = if raid.time_left <= last_moments { bad } else { strong }
        ui.label("Family home in {clock(raid.time_left)}", style: style)
      }
    }
  })
}

// The whole house on one line, with its doorways, the snacks that are left, and the dog.
pub fn map(raid: Raid) {
  ui.canvas(height: :fixed(1), (edit frame) => {
    (width, length) = (frame.columns - 2, raid.house.length())
    frame.put(1, 0, "─".repeat(max(width, 0)), muted)
    for sign in raid.house.signs { frame.put(1 + (sign.x - 1) * width / length, 0, "┼", muted) }
    for spot, _ in raid.house.snacks {
      if not raid.loot.has(spot) {
        frame.put(1 + spot.x * width / length, 0, "*", Style { color: :yellow })
      }
    }

    column = max(scene.dog_column(raid), 0) * width / (2 * length)
    frame.put(1 + column, 0, if raid.heading is :out { "►" } else { "◄" }, good)
  })
}

// The beats of this stride, and what the next one will do. Choices count until the last beat.
pub fn status(raid: Raid) {
  ui.row(gap: 2, padding: (1, 0), () => {
    if raid.under_way is some(under_way) {
      beats = under_way.beats_done() + 1
      ui.label("●".repeat(beats) + "○".repeat(beats_per_stride - beats), style: accent)
    } else {
      ui.label("○".repeat(beats_per_stride), style: muted)
    }

    advice = advice_for(raid)
    ui.label(advice.text, style: advice.style)
    worth = raid.worth_ahead()
    if worth > 0 { ui.label("Snacks +{worth}", style: good) }
    ui.spacer()
    if not raid.is_running and raid.ending is none { ui.label("Space to go", style: accent) }
  })
}

fn advice_for(raid: Raid) -> Run {
  if raid.is_outside() {
    return Run { text: "Out through the back door!", style: good }
  }

  if raid.has_no_stride_left() { return Run { text: "Last stride!", style: accent } }

  if raid.next_stride().refusal(raid.house) is some(refusal) {
    return Run { text: reason_for(refusal), style: bad }
  }

  landings = raid.forecast()
  added = landings.count(landing => landing.mark is :new_print)
  if added > 0 {
    style = if raid.heading is :out { Style {} } else { bad }
    Run { text: "Next stride: {added.with_noun("new print", "new prints")}", style }
  } else if landings.all(landing => landing.mark is :reused) {
    Run { text: "Next stride: all four in your own pawprints", style: good }
  } else {
    Run { text: "Next stride: no new prints", style: good }
  }
}

fn reason_for(refusal: Refusal) -> Text {
  match refusal {
    :no_room => "That's the far wall. Take a smaller step, or turn with t."
    :must_walk => "The table is low. Walk under it, or steer around."
    :must_bound(ground) => "Only a bound clears the {ground.name.replace("_", " ")}."
    :would_tread(ground) =>
      "You'd hit the {ground.name.replace("_", " ")}. Change stride, or walk closer."
    :would_skid => "A bound would skid on the tiles. Trot or walk."
  }
}

// The best that a practice can still score, and how, if he has sniffed. The keys for that are here
// too, since the last line has no room for them.
pub fn outlook(practice: Practice) {
  ui.row(gap: 2, padding: (1, 0), () => {
    if practice.best_way() is some(best) {
      ui.label("Best from here: {best.score}", style: accent)
    } else {
      ui.label("No way out in time", style: bad)
    }

    if practice.scent() is some(stride) {
      ui.label("Sniff: {directions(stride, practice.raid.lane)}", style: good)
    }

    ui.spacer()
    key_help("s", "sniff")
    key_help("b", "back")
  })
}

fn directions(stride: Stride, from: Lane) -> Text {
  lane = if stride.lane == from {
    "same lane"
  } else if stride.lane < from {
    "one lane up"
  } else {
    "one lane down"
  }

  "{stride.pace.length.name} {stride.pace.gait.name}, {lane}"
}

// A card for each gait, which shows its pattern as it would lie on the floor.
pub fn gaits(raid: Raid) {
  ui.row(() => {
    for number, gait in Gait.all { gait_card(raid, gait, number + 1) }
    stride_card(raid)
  })
}

fn gait_card(raid: Raid, gait: Gait, key: Int) {
  is_chosen = gait == raid.pace.gait
  is_out = raid.heading is :out
  style = if is_chosen { accent } else { muted }
  pace = Pace { gait, length: raid.pace.length }
  width = 2 * Pace { gait, length: :long }.tiles() + 4
  title = if is_chosen { "[{key} {gait.title}]" } else { "{key} {gait.title}" }
  ui.panel(title, width: :fixed(width), padding: (1, 0), border_style: style, () => {
    for is_top in [true, false] {
      var tiles = pace.track(is_top == is_out).map(paw => paw?.label else "· ")
      if not is_out { tiles.reverse() }
      ui.label(tiles.join(""), style: style, align: if is_out { :left } else { :right })
      if is_top { ui.label("") }
    }
  })
}

fn stride_card(raid: Raid) {
  ui.panel("Stride", width: :fill, padding: (1, 0), border_style: muted, () => {
    for length in StrideLength.all {
      chosen = raid.pace.length
      is_longer = length.extra_tiles > chosen.extra_tiles
      key = if length == chosen {
        "●"
      } else if is_longer == (raid.heading is :out) {
        "→"
      } else {
        "←"
      }

      ui.label("{key} {length.name}", style: if length == chosen { accent } else { muted })
    }
  })
}

const mud_bar_width = 10

pub fn mud(raid: Raid) {
  most = Paw.all.map(paw => raid.house.mud.on(paw)).max() else panic("a dog has paws")
  var runs: List<Run> = [Run { text: " Mud" }]
  for paw in Paw.all {
    amount = raid.trail.mud.on(paw)
    runs.push(Run { text: "  {paw.label} ", style: strong })
    if amount == 0 {
      runs.push(Run { text: "clean".pad_end(mud_bar_width + 3), style: good })
    } else {
      filled = (amount * mud_bar_width).ceil_div(most)
      runs.push(Run { text: "█".repeat(filled), style: Style { color: :rgb(168, 120, 44) } })
      runs.push(Run { text: "·".repeat(mud_bar_width - filled), style: muted })
      runs.push(Run { text: " {amount}".pad_end(3) })
    }
  }

  ui.styled_text(runs, wraps: false)
}
