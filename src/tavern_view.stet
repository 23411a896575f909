// The screen for an evening at the inn.
import extra/term_ui as ui
import extra/tui { Style }
import ./game { Command }
import ./styles
import ./tale { Tale }
import ./tavern { Evening, Teller }
import ./things { round_count }
import ./words

table portrait(teller: Teller) -> [Str; 3] {
  :miller   => [`  _.---._  `, ` (  o o  ) `, `(_  \_/  _)`]
  :shepherd => [`  .@@@@.  ?`, ` @( ^^ )@ |`, `   \_o/   |`]
  :sexton   => [`  _|===|_  `, `   |O O|   `, `   \ ~ /   `]
}

// Returns the command for the key that was pressed, if there is one.
pub fn show(story: Tale, evening: Evening) -> Command? {
  proved require story.allows(evening.happened)

  ui.label(" The Longbow Inn, evening {story.rounds + 1} of {round_count}", style: styles.heading)
  ui.scroll("evening", () => {
    ui.row(height: :fixed(10), () => for teller in Teller.all { seat(story, evening, teller) })
    if evening.listener() is some(teller) {
      ui.label(
        " What does she tell {teller.title}, who stretches the {teller.habit} of things?",
        style: styles.voice(teller),
      )
    } else {
      ui.label(
        " It's going round the room. Press Enter to hear it come back.",
        style: styles.heading,
      )
    }

    choices(story, evening)
  })

  ui.label(
    " 1-{evening.happened.size} tell   Backspace take back   c who says so?   q quit",
    style: styles.aside,
  )
  var command: Command? = none
  for at, digit in "123456".char_list() {
    if ui.is_pressed(:char(digit)) { command = :tell(at) }
  }

  if ui.is_pressed(:backspace) { command = :take_back }
  command
}

fn seat(story: Tale, evening: Evening, teller: Teller) {
  is_listening = evening.listener() == teller
  border = if is_listening { styles.voice(teller) } else { styles.aside }
  ui.panel("{teller.title}: {teller.habit}", width: :fill, border_style: border, () => {
    for line in portrait(teller) { ui.label(line, style: styles.voice(teller), align: :center) }
    if evening.told.first_where(telling => telling.teller == teller) is some(heard) {
      retold = story.thread(heard.event.subject()).retold(evening, story.rounds + 1)
      ui.text(words.outcry(teller, retold.feature()), align: :center)
    } else {
      ui.label("")
      ui.label(if is_listening { "\"Go on, then.\"" } else { "(drinking)" }, align: :center)
    }
  })
}

fn choices(story: Tale, evening: Evening) {
  proved require story.allows(evening.happened)

  for at, event in evening.happened {
    (mark, style) = match evening.telling_about(event.subject()) {
      some(telling) => (Text(" told"), styles.voice(telling.teller))
      none => ("  [{at + 1}]", Style {})
    }

    ui.row(() => {
      ui.label(mark, style: style, width: :fixed(6))
      ui.text(
        words.account(event, story.thread(event.subject()).feature()),
        style: style,
        width: :fill,
      )
    })
  }
}
