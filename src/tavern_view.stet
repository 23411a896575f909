// The screen for an evening at the inn.
import extra/term_ui as ui
import extra/tui { Style }
import ./game { Command }
import ./styles
import ./tale { Tale }
import ./tavern { Evening, Listener }
import ./things { Feature, Story, Subject, round_count }
import ./words

table portrait(listener: Listener) -> [Str; 3] {
  :hob   => [`  _.---._  `, ` (  o o  ) `, `(_  \_/  _)`]
  :meg   => [`  .@@@@.  ?`, ` @( ^^ )@ |`, `   \_o/   |`]
  :grimm => [`  _|===|_  `, `   |O O|   `, `   \ ~ /   `]
}

// Returns the command for the key that was pressed, if there is one.
pub fn show(tale: Tale, evening: Evening) -> Command? {
  proved require tale.allows(evening.happened)

  has_landlady = evening.happened.any(story => evening.is_asked_about(story, tale.features()))
  ui.label(" The Longbow Inn, evening {tale.rounds + 1} of {round_count}", style: styles.heading)
  ui.scroll("evening", () => {
    ui.row(height: :fixed(10), () => for listener in Listener.all { seat(tale, evening, listener) })
    if has_landlady { landlady(tale, evening) }
    if evening.next_listener() is some(listener) {
      ui.label(
        " What does she tell {listener.title}, who stretches the {listener.habit} of things?",
        style: styles.voice(listener),
      )
    } else if has_landlady and evening.answer is none {
      ui.label(
        " Answer with a story's number, or press Enter to go on without.",
        style: styles.heading,
      )
    } else {
      ui.label(
        " It's going round the room. Press Enter to hear it come back.",
        style: styles.heading,
      )
    }

    choices(tale, evening, has_landlady)
  })

  first_key: Text = if has_landlady { "Enter go on" } else { "1-{evening.happened.size} tell" }
  ui.label(" {first_key}   Backspace take back   c who says so?   q quit", style: styles.aside)
  var command: Command? = none
  for at, digit in "123456".char_list() {
    if ui.is_pressed(:char(digit)) {
      command = if evening.next_listener() is none { :answer(at) } else { :tell(at) }
    }
  }

  // Some terminals send Backspace as Ctrl-H.
  if ui.is_pressed(:backspace) or ui.is_pressed(:char('h'), :ctrl) { command = :take_back }
  command
}

// That thing, with what has been made of it so far this evening.
fn as_retold(tale: Tale, evening: Evening, subject: Subject) -> Feature {
  tale.thread(subject).retold(evening, tale.rounds + 1).feature()
}

fn seat(tale: Tale, evening: Evening, listener: Listener) {
  is_listening = evening.next_listener() == listener
  border = if is_listening { styles.voice(listener) } else { styles.aside }
  ui.panel("{listener.title}: {listener.habit}", width: :fill, border_style: border, () => {
    for line in portrait(listener) {
      ui.label(line, style: styles.voice(listener), align: :center)
    }

    if evening.told.first_where(telling => telling.listener == listener) is some(heard) {
      ui.text(
        words.outcry(listener, as_retold(tale, evening, heard.story.subject())),
        align: :center,
      )
    } else {
      ui.label("")
      ui.label(if is_listening { "\"Go on, then.\"" } else { "(drinking)" }, align: :center)
    }
  })
}

fn landlady(tale: Tale, evening: Evening) {
  said: Text = match evening.answer?.near {
    some(place) => words.landladys_cry(as_retold(tale, evening, place.subject))
    none => "And where was this?"
  }

  ui.column(padding: (1, 0), () => ui.text("The landlady: \"{said}\"", style: styles.landlady))
}

// The untold stories make way for the landlady, or it wouldn't all fit in 24 rows.
fn choices(tale: Tale, evening: Evening, has_landlady: Bool) {
  proved require tale.allows(evening.happened)

  for at, story in evening.happened {
    listener = evening.telling_about(story.subject())?.listener
    account = words.account(story, tale.thread(story.subject()).feature())
    if evening.answer is none and evening.is_asked_about(story, tale.features()) {
      list_item("  [{at + 1}]", account, styles.landlady)
      list_item("", prospect(tale, evening, story), styles.landlady)
    } else if listener is some(told_to) {
      list_item(" told", account, styles.voice(told_to))
      if evening.answer == story {
        list_item("", prospect(tale, evening, story), styles.landlady)
      }
    } else if not has_landlady {
      list_item("  [{at + 1}]", account, Style {})
    }
  }
}

fn list_item(mark: Str, text: Str, style: Style) {
  ui.row(() => {
    ui.label(mark, style: style, width: :fixed(6))
    ui.text(text, style: style, width: :fill)
  })
}

// What that story's thing would be worth, if it lived where the story was near.
fn prospect(tale: Tale, evening: Evening, story: Story) -> Text {
  place = story.near?.subject else panic("the landlady asks only about what was near a place")
  home = as_retold(tale, evening, place)
  thing = Feature { ..as_retold(tale, evening, story.subject()), home: place }
  reward = if thing.subject is :apple {
    "{thing.healing()} hearts"
  } else {
    "{thing.worth_in([home])} renown"
  }

  "Worth {reward} each, {words.inside(home)}."
}
