// The screen that traces each thing in the tale back to the stroll.
import extra/term_ui as ui
import ./game { Game }
import ./styles
import ./tale { Tale }
import ./words

// The thread to open at. On a walk, it's that of the obstacle that she's in or is coming to.
pub fn first_page(state: Game) -> Size {
  :walking(trip) = state.phase else return 0
  ahead = trip.lane.bands.first_where(band => band.east > trip.position.x) else return 0
  state.tale.threads.find_where(thread => thread.subject() == ahead.subject)
    else panic("all that's in a tale's lane has a thread")
}

pub fn show(tale: Tale, edit page: Size) {
  ui.label(" Who says so?", style: styles.heading)
  ui.tabs(
    "things",
    tale.threads.map(thread => thread.subject().name),
    edit page,
    takes_focus: false,
  )

  shown = tale.threads[page]
  ui.scroll("chain {page}", () => ui.column(padding: (1, 0), () => {
    for entry in words.chain(tale, shown) {
      ui.text("\n{entry.source}", style: styles.aside)
      style = match entry.voice {
        :stroll => styles.heading
        :listener(listener) => styles.voice(listener)
        :landlady => styles.landlady
      }

      ui.column(padding: (2, 0), () => ui.text(entry.words, style: style))
    }

    ui.text(
      if shown.links.is_empty() {
        "\nNobody has improved on it yet."
      } else {
        "\nSo now: {words.legend(tale, shown)}"
      }
    )
  }))

  ui.label(" left, right another thing   up, down scroll   c close", style: styles.aside)
}
