// Chooses the screen for each phase of the game, and has the ones that are only for reading.
import extra/term_ui as ui
import extra/tui { Run, Style }
import ./chain_view
import ./game { Game }
import ./legend
import ./styles
import ./tale { Tale }
import ./tavern_view
import ./things { Feature, round_count }
import ./walk_view
import ./words

pub data App {
  game: Game,
  // The thread whose chain is being read, if any is.
  chain_page: Size? = none,
  is_confirming_quit: Bool = false,
}

pub fn show(edit app: App) {
  if edit app.chain_page is some(shown) {
    chain_view.show(app.game.tale, edit shown)
    if ui.is_pressed(:char('c')) or ui.is_pressed(:escape) { app.chain_page = none }
  } else {
    show_phase(edit app.game)
    if not app.game.tale.threads.is_empty() and ui.is_pressed(:char('c')) {
      app.chain_page = chain_view.first_page(app.game)
    }
  }

  if ui.is_pressed(:char('q')) {
    if app.game.phase is :legend { ui.quit() } else { app.is_confirming_quit = true }
  }

  if app.is_confirming_quit {
    ui.dialog("quit", "Leave the tale unfinished?", () => {
      if ui.is_pressed(:char('y'), help: "leave") { ui.quit() }
      if ui.is_pressed(:char('n'), help: "stay") or ui.is_pressed(:escape) {
        app.is_confirming_quit = false
      }

      ui.key_help()
    })
  }
}

fn show_phase(edit state: Game) {
  var command: game.Command? = none
  match state.phase {
    :setting_out if state.is_stroll() => title_page()
    :setting_out => returning_tale(state.tale)
    :walking(trip) => command = walk_view.show(state, trip)
    :telling(evening) => command = tavern_view.show(state.tale, evening)
    :legend => legend_page(state)
  }

  if ui.is_pressed(:enter) { command = :carry_on }
  if command is some(given) { state.obey(given) }
}

fn page(title: Str, keys: Str, body: fn()) {
  ui.label(" {title}", style: styles.heading)
  ui.scroll(title, () => ui.column(padding: (1, 0), body))
  ui.label(" {keys}", style: styles.aside)
}

const growing_geese = [
  `                                             _(O )`,
  `                             <(o )          <_  (`,
  `              <(o)             ) )            / /     /|`,
  `                ))   /        ( (____/|      ( (_____/ |`,
  `      <o)      ( \__/)        (  \\\  )      (  \\\\   )`,
  `<g     (_>      \_||_/         \_|_|_/        \__|_|__/`,
]

const introduction = [
  "It's a short stroll to the inn, past a puddle and one cross goose. There she'll tell three things that happened, the regulars will improve on them, and tomorrow she must walk the tale as it comes back. Five evenings of that make a legend.",
  "Only what really happens can get into the tale, so look out for a penny, $$, and an apple, o'. Apples give hearts. Pennies, obstacles passed and geese routed give renown, and the taller the tale, the more they give.",
  "Nothing moves until she does. A red square with a ! is about to be struck, so end each move somewhere else. Dodge a goose, and then walk into it while it's winded.",
  "If a goose or prize was near a place that has been made bigger, the landlady asks where. Answer, and she moves it into that place, where it's worth more.",
]

fn title_page() {
  page("IT GROWS IN THE TELLING", "Enter set out   q quit", () => {
    for line in growing_geese { ui.label("         {line}") }
    for paragraph in introduction { ui.text("\n{paragraph}") }
  })
}

fn returning_tale(tale: Tale) {
  page(
    "The tale comes back ({tale.rounds} of {round_count})",
    "Enter walk it   c who says so?   q quit",
    () => {
      for thread in tale.threads {
        fresh = thread.links.first_where(link => link.round == tale.rounds)
        style = fresh.map(link => styles.voice(link.listener)) else Style {}
        ui.text("\n{words.legend(tale, thread)}", style: style)
        if advice(thread.feature()) is some(hint) { ui.text("  {hint}", style: styles.aside) }
      }
    },
  )
}

// How to get past a thing that has been enlarged.
fn advice(feature: Feature) -> Text? {
  if feature.size == 0 { return none }
  means = try words.means_name(feature)
  match feature.subject {
    :puddle => "Her {means}, -D, lies on the near shore."
    :goose => "Her {means}, +-, lies on the way. Or she could run."
    :hedge => "Look for her {means}, 8<, at the edge of it."
    :molehill => "The {means} comes out on the far side."
    :penny | :apple => none
  }
}

fn legend_page(state: Game) {
  keys = "c who says so?   q quit, and print the legend   up, down scroll"
  page(legend.verdict(state.renown), keys, () => {
    ui.label("")
    ui.with_size(height: :fit, (columns, _) => {
      for line in legend.lines(state.tale, legend.column_width(columns)) {
        ui.styled_text([
          Run { text: line.fact },
          Run { text: legend.divider, style: styles.aside },
          Run { text: line.legend, style: styles.heading },
        ])
      }
    })
  })
}
