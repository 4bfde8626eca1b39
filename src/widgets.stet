// The small pieces of layout and text that more than one screen uses.
import extra/term_ui as ui
import extra/tui { Run }
import ./styles { muted, strong }

// Keeps what's read at a glance in the middle of a wide window.
pub fn centered(width: Size, children: fn()) {
  ui.row(() => {
    ui.spacer()
    ui.column(width: :fixed(width), children)
    ui.spacer()
  })
}

// The clock rounds up, so that it shows 0:00 only once the family is home.
pub fn clock(time: Duration) -> Text {
  seconds = time.ms().ceil_div(1000)
  "{seconds / 60}:{(seconds % 60).zero_pad(2)}"
}

pub fn stars(count: Int) -> Text { "★".repeat(count) + "☆".repeat(3 - count) }

// One key, and what it does.
pub fn key_help(key: Str, action: Str) { ui.styled_text(key_runs(key, action), wraps: false) }

// A screen's last line. Unlike `ui.key_help`, this can put several keys under one word.
pub fn key_help_line(entries: [(Str, Str)]) {
  runs = entries.flat_map(((keys, action)) => key_runs(" {keys}", "{action}  "))
  ui.styled_text(runs, wraps: false, align: :center)
}

fn key_runs(keys: Str, action: Str) -> List<Run> {
  [Run { text: "{keys} ", style: strong }, Run { text: action, style: muted }]
}
