// The screens that have no floor on them: the menu and the pause.
import extra/term_ui as ui
import extra/tui { Run, Style }
import ./app { App }
import ./houses
import ./scene
import ./styles { accent, muted }
import ./widgets { centered, clock, stars }

const width = 78

pub fn menu(app: App) {
  centered(width, () => {
    ui.label("●:    ●:     HOME IN MY OWN PAWPRINTS     ●:    ●:", style: accent, align: :center)
    ui.label("   ●:    ●:                                  ●:    ●:", style: muted, align: :center)
    ui.label("")
    how_to_play(is_practice: false)
    ui.panel("Choose a house", padding: (1, 0), border_style: accent, () => {
      for number, house in houses.all {
        is_chosen = number == app.house_number
        best = if app.best_scores.get(number) is some(result) {
          "best {result.score} {stars(result.rank.stars)}"
        } else {
          ""
        }

        about = "{house.signs.size} rooms   {clock(house.time)}   par {house.par}"
        ui.label(
          "{if is_chosen { "►" } else { " " }} {house.name.pad_end(14)}{about}   {best}",
          style: if is_chosen { accent } else { Style {} },
        )
      }
    })
  })
}

// The floor is hidden, since the clock has stopped.
pub fn pause(is_practice: Bool) {
  centered(width, () => {
    ui.label(if is_practice { "Practice: Paused" } else { "Paused" }, style: accent, align: :center)
    ui.label("")
    how_to_play(is_practice)
  })
}

fn how_to_play(is_practice: Bool) {
  ui.text(
    "Dash to the kitchen, run over the snacks, and get out again before the family is home. Each separate print costs a point. Dark rugs and your own prints are free, so read your trail on the way back, and match its gait, stride and lane. Every step wears one mud off the paw that takes it."
  )
  ui.label("")
  key_line("1 2 3", "Walk under tables, trot, or bound over cats and toys.")
  key_line("← →", "Change the stride. The arrow that points ahead lengthens it.")
  key_line("↑ ↓", "Shift one lane.")
  if is_practice {
    key_line("Space", "Go, or sit and think. The clock only runs during strides.")
    key_line("s", "Sniff out the best next stride, as you play.")
    key_line("b", "Step back a stride, as you play, as far as the turn.")
  } else {
    key_line("Space", "Go, or sit and think while the clock runs.")
    key_line("t", "Turn for home. You only turn once.")
  }

  ui.label("")
  ui.text("A change takes effect at the next stride. Markers show where it will land:")
  ui.styled_text([
    Run { text: "  " },
    Run { text: "lf", style: scene.marker_style(:reused, :home) },
    Run { text: " in a print   " },
    Run { text: "lf", style: scene.marker_style(:hidden, :home) },
    Run { text: " on a rug, or clean   " },
    Run { text: "LF", style: scene.marker_style(:new_print, :out) },
    Run { text: "LF", style: scene.marker_style(:new_print, :home) },
    Run { text: " a new print" },
  ])
  ui.label("")
}

fn key_line(keys: Str, action: Str) {
  ui.styled_text([Run { text: "  {keys.pad_end(7)}", style: accent }, Run { text: action }])
}
