// The family's count, below the floor.
import extra/term_ui as ui
import extra/tui { Style }
import ./app { App }
import ./gait { Paw }
import ./guide { Guide }
import ./house { Snack }
import ./practice { Slip }
import ./raid { Raid }
import ./styles { accent, bad, good, muted }
import ./verdict { Verdict }
import ./widgets { stars }

// The lines of the sum are padded to these widths, so that their numbers line up.
const name_width = 6
const amount_width = 4

pub fn count_so_far(app: App) {
  counted = app.current_raid().trail.prints.count((spot, _) => spot.x <= app.inspected)
  panel(app, "The family is home", () => {
    ui.label("")
    ui.label("\"Who did THIS?\"", align: :center)
    ui.label("{counted.with_noun("print", "prints")} so far", style: accent, align: :center)
  })
}

pub fn show(app: App, result: Verdict) {
  raid = app.current_raid()
  mark = if app.is_practice() { "Practice: " } else { "" }
  panel(app, "{mark}{result.rank.title} {stars(result.rank.stars)}", () => {
    ui.label(result.rank.remark)
    line("Snacks", if result.rank is :caught { 0 } else { result.snacks }, snack_list(raid))
    line("Prints", -result.prints, print_list(raid))
    ui.row(() => {
      style = if result.score > 0 { good } else { bad }
      line("Score", result.score, "par is {raid.house.par}", style)
      ui.spacer()
      if app.guide() is some(guide) { ui.label(best_from_the_turn(guide, result), style: accent) }
    })

    ui.label("You stepped back into {raid.reused.size} of your own prints.", style: muted)
    if app.is_practice() and verdict.of(app.raid) is some(real) {
      ui.row(() => {
        ui.label("Your real raid scored {real.score}.")
        ui.spacer()
        slips = app.slips()
        ui.label(slip_summary(slips), style: if slips.is_empty() { good } else { bad })
      })
    }
  })
}

// The best only counts ways that get him out, so a dog who's caught may have scored more.
fn best_from_the_turn(guide: Guide, result: Verdict) -> Text {
  best = guide.best_way_from(guide.turn) else return "No way out in time from your turn"
  name = if result.rank is :caught { "Best way out" } else { "Best" }
  "{name} from your turn: {best.score}"
}

fn slip_summary(slips: [Slip]) -> Text {
  if slips.is_empty() { return "No slips" }

  count = slips.size.with_noun("slip", "slips")
  var total = 0
  for slip in slips {
    :points(points) = slip.cost else return "{count} cost you the raid"
    total += points
  }

  "{count} cost you {total}"
}

// As tall as the dashboard that it replaces.
fn panel(app: App, title: Str, children: fn()) {
  height = if app.is_practice() { 8 } else { 7 }
  ui.panel(title, height: :fixed(height), padding: (1, 0), border_style: accent, children)
}

fn line(name: Str, amount: Int, detail: Str, style: Style = Style {}) {
  ui.row(gap: 2, () => {
    ui.label("{name.pad_end(name_width)} {"{amount}".pad_start(amount_width)}", style: style)
    ui.label(detail, style: muted)
  })
}

fn snack_list(raid: Raid) -> Text {
  var parts = List<Text>()
  for snack in Snack.all {
    count = raid.loot.count((_, taken) => taken == snack)
    if count > 0 { parts.push("{snack.name} ×{count}") }
  }

  parts.join(", ")
}

fn print_list(raid: Raid) -> Text {
  prints = raid.trail.prints
  by_paw = Paw.all.map(paw => "{paw.label} {prints.count((_, print) => print.paw == paw)}")
  "{by_paw.join(", ")}; {prints.count((_, print) => print.heading is :home)} made on the way home"
}
