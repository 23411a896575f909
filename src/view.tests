import random
import ./errands
import ./lane { Direction }
import ./player { Manner, is_at_inn, is_over, play_until }
import ./screens { letters, look, press }

test "the title page leads to the stroll" {
  var app = App { game: Game.new(1) }
  expect press(edit app, "").text.contains("while it's\n winded.")
  expect press(edit app, "").text.contains(each("the landlady\n asks where", "worth more."))
  expect press(edit app, "\r").text.contains("The stroll")
}

test "quitting in the middle asks first, and the game waits" {
  var app = App { game: Game.new(1) }
  expect not press(edit app, "\rqllln").has_quit
  expect app.game.phase is :walking(trip) and trip.turn == 0
  expect press(edit app, "qy").has_quit
}

test "Escape puts the question about quitting away, and the screen is as it was" {
  var app = App { game: Game.new(7) }
  outset = press(edit app, "\r")
  expect outset.says(
    "She is the @. The inn's door, >>, is to the east. Don't end a move on a red !."
  )
  expect press(edit app, "q").says("Leave the tale unfinished?")
  expect press(edit app, "\x1b") == outset
}

test "what she tells comes back, and then she walks it" {
  var app = App { game: play_until(Game.new(1), is_at_inn) }
  puddle = app.game.tale.threads.find_where(thread => thread.subject() is :puddle)
    else panic("she passed it")
  expect press(edit app, "{puddle + 1}123\r").text.contains("Her oar, -D, lies on the near shore.")
  expect press(edit app, "\r").text.contains(each("Tale 1 of 5", "-D", "~~"))
}

test "the example in README.md runs as it's shown" {
  var app = App { game: Game.new(7) }
  screen = press(edit app, "\r" + "l".repeat(33) + "123\r")
  expect screen.text.lines()[..10].map(line => line.trim_prefix(" ")).join("\n") == """
    The tale comes back (1 of 5)

    She charted a lake, and sounded the depths with her oar.
      Her oar, -D, lies on the near shore.

    She shooed three cross geese with her twig.

    She snipped at a thorny hedge with her scissors.

    She trod on a molehill, and put her foot down the mole hole.
    """
}

test "an enlarged hedge, goose or molehill comes back with advice under it" {
  (numbers, sentence, hint) = each(
    ("534", "She felled a thicket with her shears.", "Look for her shears, 8<, at the edge of it."),
    (
      "453",
      "She outran one cross pony-sized goose, with her cudgel in hand.",
      "Her cudgel, +-, lies on the way. Or she could run.",
    ),
    (
      "653",
      "She strode over a hill, scorning the burrow.",
      "The burrow comes out on the far side.",
    ),
  )

  var app = errands.with_six_stories()
  expect press(edit app, "{numbers}\r").text.contains(" {sentence}\n   {hint}\n")
}

test "the legend is shown beside the facts, and q then quits at once" {
  var app = App { game: play_until(Game.new(1), is_over) }
  screen = press(edit app, "").text
  for line in legend.lines(app.game.tale) {
    expect screen.contains("{line.fact} | {line.legend}".trim_end())
  }

  expect press(edit app, "q").has_quit
}

test "at 60 columns, the legend is still beside the facts" {
  var app = App { game: play_until(Game.new(7), is_over) }
  rows = press(edit app, "", (60, 40)).text.lines()
  first = rows.find_where(row => row.contains("She stepped round")) else panic("that's a fact")
  for row in rows[first..first + 4] { expect row.has('|') }
}

test "at any width, one column reads as just the facts and the other as just the legend" {
  var app = App { game: play_until(Game.new(each(u32(1), 7)), is_over) }

  threads = app.game.tale.threads
  facts = "WHAT HAPPENED" + threads.map(thread => words.fact(thread)).join("")
  told = "THE LEGEND" + threads.map(thread => words.legend(app.game.tale, thread)).join("")
  for width in 20..=100 {
    rows = press(edit app, "", (width, 150)).text.lines()
    columns = rows[1..149].map(row => row.cut('|'))
    expect letters(columns.map(sides => sides.0).join("")) == letters(facts)
    expect letters(columns.map(sides => sides.1 else "").join("")) == letters(told)
  }
}

test "a whole game can be drawn at any size" {
  size = each((0, 0), (1, 1), (20, 6), (200, 60))
  _ = play_until(Game.new(2), state => {
    expect look(state, size).text.lines().size <= size.1
    is_over(state)
  })
}

test "all through a game, the screen has her renown, the evening, and just the true warnings" {
  var warnings = 0
  _ = play_until(Game.new(each(u32(1), 4)), manner: :reckless, is_done: state => {
    screen = look(state)
    title = screen.text.lines()[0].trim()
    match state.phase {
      :setting_out => {}
      :telling(_) => expect title.ends_with("evening {state.tale.rounds + 1} of 5")
      :legend => expect title.starts_with("Renown {state.renown}.")
      :walking(trip) => {
        expect title.ends_with("Renown {state.renown + trip.renown / (state.falls + 1)}")
        expect screen.warns() == (trip.threat_at(trip.position) is not none)
        for way in Direction.all {
          square = trip.position.toward(way)
          if trip.lane.at(square).ground.footing is :solid { continue }
          if trip.geese.any(bird => bird.covers(square)) { continue }
          expect screen.warns(way) == (trip.threat_at(square) is not none)
          warnings += Int(screen.warns(way))
        }
      }
    }

    is_over(state)
  })

  expect warnings > 0  // Or else this game tested nothing.
}

const stray_keys = [
  "h", "j", "k", "l", " ", "t", "1", "4", "6", "7", "\r", "\x7f", "cc", "c\x1b[Dc", "qn",
]

test "stray keys never stop a game from reaching its legend" {
  seed = each(u32(5), 6)
  var app = App { game: Game.new(seed) }, rng = random.new(seed)
  while app.game.phase is not :legend {
    if rng.chance(if app.game.phase is :walking(_) { 0.1 } else { 0.8 }) {
      expect not press(edit app, stray_keys[rng.below(stray_keys.size)]).has_quit
    } else {
      app.game.obey(player.next_command(app.game, edit rng))
    }
  }

  expect app.game.tale.threads.sum(thread => thread.links.size) == 15
}

test "on a small screen, the legend scrolls to its end" {
  var app = App { game: play_until(Game.new(7), is_over) }
  size = each((50, 10), (51, 10), (80, 10))
  expect not press(edit app, "", size).text.contains("apple")
  rows = press(edit app, "\x1b[B".repeat(60), size).text.lines()
  expect rows[1..9].all(row => row.has('|')) and rows[8].contains("She ate an apple.")
}

test "a game with answers reaches its legend, and its homes can all be read at 80 by 24" {
  (seed, manner) = each((u32(1), Manner.careful), (14, :reckless), (17, :careful))
  ended = play_until(Game.new(seed), manner: manner, talk: :with_answers, is_done: state => {
    if state.phase is :setting_out {
      screen = letters(look(state).text)
      for thread in state.tale.threads {
        expect screen.contains(letters(words.legend(state.tale, thread)))
      }
    }

    is_over(state)
  })

  var app = App { game: ended }
  tale = copy app.game.tale
  expect tale.features().any(thing => thing.home is not none)
  scrolling = ["", "\x1b[B".repeat(60)]
  pages = scrolling.map(keys => press(edit app, keys).text)
  for line in legend.lines(tale) {
    expect pages.any(shown => shown.contains("{line.fact} | {line.legend}".trim_end()))
  }

  for at, thread in tale.threads {
    app.chain_page = at
    chain_pages = scrolling.map(keys => letters(press(edit app, keys).text.replace("┃", "")))
    for entry in words.chain(tale, thread) {
      expect chain_pages.any(shown => shown.contains(letters(entry.source + entry.words)))
    }
  }
}
