import random
import ./lane { Direction }
import ./player { Manner, is_at_inn, is_over, play_until, trip_of }
import ./screens { letters, look, press }
import ./things { Subject }

test "the title page leads to the stroll" {
  var app = App { game: Game.new(1) }
  expect press(edit app, "").text.contains("while it's\n winded.")
  expect press(edit app, "").text.contains(each("the landlady\n asks where", "worth more."))
  expect press(edit app, "\r").text.contains("The stroll")
}

test "quitting in the middle asks first, and the game waits" {
  var app = App { game: Game.new(1) }
  expect not press(edit app, "\rqllln").has_quit
  expect app.game.phase is :walking(trip) and trip.turn == 0
  expect press(edit app, "qy").has_quit
}

test "what she tells comes back, and then she walks it" {
  var app = App { game: play_until(Game.new(1), is_at_inn) }
  puddle = app.game.tale.threads.find_where(thread => thread.subject() is :puddle)
    else panic("she passed it")
  expect press(edit app, "{puddle + 1}123\r").text.contains("Her oar, -D, lies on the near shore.")
  expect press(edit app, "\r").text.contains(each("Tale 1 of 5", "-D", "~~"))
}

test "the legend is shown beside the facts, and q then quits at once" {
  var app = App { game: play_until(Game.new(1), is_over) }
  screen = press(edit app, "").text
  for line in legend.lines(app.game.tale) {
    expect screen.contains("{line.fact} | {line.legend}".trim_end())
  }

  expect press(edit app, "q").has_quit
}

test "at 60 columns, the legend is still beside the facts" {
  var app = App { game: play_until(Game.new(7), is_over) }
  rows = press(edit app, "", (60, 40)).text.lines()
  first = rows.find_where(row => row.contains("She stepped round")) else panic("that's a fact")
  for row in rows[first..first + 4] { expect row.has('|') }
}

test "at any width, one column reads as just the facts and the other as just the legend" {
  var app = App { game: play_until(Game.new(each(u32(1), 7)), is_over) }

  threads = app.game.tale.threads
  facts = "WHAT HAPPENED" + threads.map(thread => words.fact(thread)).join("")
  told = "THE LEGEND" + threads.map(thread => words.legend(app.game.tale, thread)).join("")
  for width in 20..=100 {
    rows = press(edit app, "", (width, 150)).text.lines()
    columns = rows[1..149].map(row => row.cut('|'))
    expect letters(columns.map(sides => sides.0).join("")) == letters(facts)
    expect letters(columns.map(sides => sides.1 else "").join("")) == letters(told)
  }
}

test "a whole game can be drawn at any size" {
  size = each((0, 0), (1, 1), (20, 6), (200, 60))
  _ = play_until(Game.new(2), state => {
    expect look(state, size).text.lines().size <= size.1
    is_over(state)
  })
}

test "every link of every chain can be read" {
  ended = play_until(Game.new(3), is_over)
  for at, thread in ended.tale.threads {
    var app = App { game: ended }
    screen = press(edit app, "c" + "\x1b[C".repeat(at), (200, 24)).text
    expect screen.contains(words.fact(thread)) and screen.contains(words.legend(ended.tale, thread))
    for link in thread.links {
      expect screen.contains("Evening {link.round}. {link.teller.title}")
    }
  }
}

test "a long chain scrolls to its end" {
  var app = App { game: play_until(Game.new(3), is_over) }
  expect not press(edit app, "c", (40, 8)).text.contains("So now")
  expect press(edit app, "\x1b[B".repeat(60), (40, 8)).text.contains("So now")
}

test "on a walk, the chains open at what's ahead, and reading them takes no turn" {
  underway = play_until(Game.new(1), state => {
    state.tale.rounds == 1 and state.phase is :walking(trip) and trip.notices.has(:did(:cut))
  })

  var app = App { game: underway }
  expect press(edit app, "c").text.contains(words.fact(underway.tale.thread(:hedge)))
  expect press(edit app, "\x1b[C\x1b[Bl c").text.contains("Tale 1 of 5")
  expect app.game == underway
}

test "there's no chain to read until the stroll is over" {
  var app = App { game: Game.new(1) }
  expect press(edit app, "c\rc").text.contains("The stroll") and app.chain_page is none
}

test "all through a game, the screen has her renown, the evening, and just the true warnings" {
  var warnings = 0
  _ = play_until(Game.new(each(u32(1), 4)), manner: :reckless, is_done: state => {
    screen = look(state)
    title = screen.text.lines()[0].trim()
    match state.phase {
      :setting_out => {}
      :telling(_) => expect title.ends_with("evening {state.tale.rounds + 1} of 5")
      :legend => expect title.starts_with("Renown {state.renown}.")
      :walking(trip) => {
        expect title.ends_with("Renown {state.renown + trip.renown / (state.falls + 1)}")
        expect screen.warns() == (trip.threat_at(trip.position) is not none)
        for way in Direction.all {
          square = trip.position.toward(way)
          if trip.lane.at(square).ground.footing is :solid { continue }
          if trip.geese.any(bird => bird.covers(square)) { continue }
          expect screen.warns(way) == (trip.threat_at(square) is not none)
          warnings += Int(screen.warns(way))
        }
      }
    }

    is_over(state)
  })

  expect warnings > 0  // Or else this game tested nothing.
}

const stray_keys = [
  "h", "j", "k", "l", " ", "t", "1", "4", "6", "7", "\r", "\x7f", "cc", "c\x1b[Dc", "qn",
]

test "stray keys never stop a game from reaching its legend" {
  seed = each(u32(5), 6)
  var app = App { game: Game.new(seed) }, rng = random.new(seed)
  while app.game.phase is not :legend {
    if rng.chance(if app.game.phase is :walking(_) { 0.1 } else { 0.8 }) {
      expect not press(edit app, stray_keys[rng.below(stray_keys.size)]).has_quit
    } else {
      app.game.obey(player.next_command(app.game, edit rng))
    }
  }

  expect app.game.tale.threads.sum(thread => thread.links.size) == 15
}

test "on a small screen, the legend scrolls to its end" {
  var app = App { game: play_until(Game.new(7), is_over) }
  size = each((50, 10), (51, 10), (80, 10))
  expect not press(edit app, "", size).text.contains("apple")
  rows = press(edit app, "\x1b[B".repeat(60), size).text.lines()
  expect rows[1..9].all(row => row.has('|')) and rows[8].contains("She ate an apple.")
}

test "a game with answers reaches its legend, and its homes can all be read at 80 by 24" {
  (seed, manner) = each((u32(1), Manner.careful), (14, :reckless), (17, :careful))
  ended = play_until(Game.new(seed), manner: manner, talk: :with_answers, is_done: state => {
    if state.phase is :setting_out {
      screen = letters(look(state).text)
      for thread in state.tale.threads {
        expect screen.contains(letters(words.legend(state.tale, thread)))
      }
    }

    is_over(state)
  })

  var app = App { game: ended }
  story = copy app.game.tale
  expect story.features().any(thing => thing.home is not none)
  scrolling = ["", "\x1b[B".repeat(60)]
  pages = scrolling.map(keys => press(edit app, keys).text)
  for line in legend.lines(story) {
    expect pages.any(shown => shown.contains("{line.fact} | {line.legend}".trim_end()))
  }

  for at, thread in story.threads {
    app.chain_page = at
    chain_pages = scrolling.map(keys => letters(press(edit app, keys).text.replace("┃", "")))
    for entry in words.chain(story, thread) {
      expect chain_pages.any(shown => shown.contains(letters(entry.source + entry.words)))
    }
  }
}

// No change to throwing may alter these numbers. They leave out the last row, which lists the keys.
test "a game with no throw has the screens that it always had, key for key" {
  fingerprints = [(u32(1), Manner.careful), (10, :reckless)].map(((seed, manner)) => {
    var hash: u32 = 0
    _ = play_until(Game.new(seed), manner: manner, talk: :with_answers, is_done: state => {
      if state.phase is :setting_out and state.is_stroll() { return false }
      screen = look(state).text.lines()[..23].join("\n")
      for byte in screen.bytes { hash = hash *% 31 +% u32(byte) }
      is_over(state)
    })

    hash
  })

  expect fingerprints == [1748224382, 1208285616]
}

test "she throws her scissors once the goose is in range, takes them up and routs it" {
  var app = App { game: Game.new(10) }
  expect press(edit app, "\rllllllt").text.contains("No goose is in a clear line")
  expect trip_of(app.game).turn == 6 and trip_of(app.game).tools.size == 3

  screen = press(edit app, "lt")
  expect screen.text.contains("She throws her scissors. The goose reels.")
  expect screen.text.contains("She has her spoon, twig.")
  expect screen.glyph(:east, 3) == "8<" and screen.glyph(:east, 4) == "<g"

  for squares in reverse 1..=3 {
    expect press(edit app, "l").glyph(:east, squares) == "<g"
    expect trip_of(app.game).lane.points().all(point => trip_of(app.game).threat_at(point) is none)
  }

  expect press(edit app, "").text.contains("She takes up her scissors.")
  expect press(edit app, "l").text.contains("Thwack! 1 more blow should do it.")
  expect press(edit app, "l").text.contains("The goose flees.") and trip_of(app.game).hearts == 5
}

test "she throws all three tools, and gathers them before the goose moves" {
  var app = App { game: Game.new(10) }
  thrown = press(edit app, "\rlllllllttt")
  expect [1, 2, 3, 4].map(squares => thrown.glyph(:east, squares)) == ["-D", "+-", "8<", "<g"]
  expect thrown.text.contains("She is empty-handed.")
  expect press(edit app, "t").text.contains("She has nothing to throw.")
    and trip_of(app.game).turn == 10

  gathered = press(edit app, "lll")
  expect gathered.text.contains("She has her spoon, twig, scissors.")
    and gathered.glyph(:east, 1) == "<g"
}

test "she can't throw at a goose that's out of line, or next to her" {
  var app = App { game: Game.new(1) }
  expect press(edit app, "\rlllllllt").text.contains("No goose is in a clear line")
  expect trip_of(app.game).geese[0].corner
    == trip_of(app.game).position.toward(:east, 5).toward(:south)

  screen = press(edit app, "lllt")
  expect screen.text.contains("No goose is in a clear line") and screen.warns()
  expect trip_of(app.game).turn == 10
    and trip_of(app.game).hearts == 5
    and trip_of(app.game).tools.size == 3
}

test "once she has fallen she can't throw, and the next try starts with all her tools" {
  var app = App { game: Game.new(10) }
  _ = press(edit app, "\r")
  outset = trip_of(app.game)
  fallen = press(edit app, "lllllllt" + " ".repeat(40)).text
  expect fallen.contains("She falls.") and not fallen.contains("t throw")
  expect press(edit app, "t").text == fallen
  expect press(edit app, "\r").text.contains("She has her spoon, twig, scissors.")
  expect trip_of(app.game).lane == outset.lane
}

test "a tale's line of keys fits in 80 columns" {
  var app = App { game: play_until(Game.new(1), state => state.tale.rounds == 1) }
  expect press(edit app, "\r").text.lines()[23].trim()
    == "arrows move, cut, strike   Space wait   t throw   c who says so?   q quit"
}

test "a bewitched apple that's in a tunnel among twelve pennies marks its square, and gets her" {
  var plan = List.filled(5, [Subject.molehill, :penny, :apple])
  plan[2] = [:puddle, :penny, :molehill]
  on_apple = play_until(
    Game.new(each(u32(954), 4723, 5439)),
    talk: :planned(plan),
    is_done: state => {
      state.tale.rounds == 5 and state.phase is :walking(trip) and trip.notices.has(:did(:ate))
    },
  )

  var app = App { game: on_apple }
  turns = List.filled_by(4, _ => press(edit app, " "))
  expect [0, 1, 2].any(at => {
    turns[at].warns() and turns[at + 1].text.contains("The bewitched apple gets her!")
  })
}

// On seed 1494, these keys take her to the inn, and tell Big Hob of the hedge and Meg of the apple.
const two_told = "\rlllllllllklllljjllllllllllllllllllk53"

test "it names no side for shears that she has thrown, but does for ones that she hasn't found" {
  (keys, hint) = each(
    ("lllllllkkklklllklllllllllllllljjjjjjjhhhhhhhjjtl", "She needs her shears."),
    ("llllllllllllllllllll", "She needs her shears, back on this side."),
  )

  var app = App { game: Game.new(1494) }
  expect press(edit app, "{two_told}4\r\r{keys}").text.contains(hint)
}

test "nor for an oar that she has thrown to the far shore" {
  var app = App { game: Game.new(333) }
  _ = press(edit app, "\rllllllllllkkkkklllllllllllllllklllljljjjjjl135\r\r")
  expect press(edit app, "lllklllllljjlllllltk").text.contains("She needs her oar.")
}

test "afloat, she keeps her oar and throws her twig, and then takes it up" {
  var app = App { game: Game.new(173) }
  _ = press(edit app, "\rllllllkkklllklllllllllllllljjjjjjllllllllkk231\r\r")
  _ = press(edit app, "lllkllllljjjjjllllllklklkhhhhlllllllllllklllllllllllllllljlllllk4511\r\r")
  expect press(edit app, "lljjjlkklllkl").text.contains("She has her twig, oar.")

  screen = press(edit app, "t").text
  expect screen.contains("She throws her twig. The goose reels.")
  expect screen.contains("She has her oar.")
  expect trip_of(app.game).lane.at(trip_of(app.game).position.toward(:south)).item == :tool(:goose)
  expect press(edit app, "j").text.contains("She has her oar, twig.")
}

test "Ctrl-H takes back the apple, and leaves the hedge told" {
  var app = App { game: Game.new(1494) }
  screen = press(edit app, "{two_told}\x08").text
  expect screen.contains("What does she tell Tally Meg, who stretches the number of things?")
  expect app.game.phase is :telling(evening)
    and evening.told.map(telling => telling.event.subject()) == [:hedge]
}

test "on every kind of screen, Ctrl-H does just what Backspace does, and never moves her" {
  var answers = 0
  _ = play_until(Game.new(1), talk: :with_answers, is_done: state => {
    // These keys open a chain, or the question about quitting.
    for opening in ["", "c", "q"] {
      if state.phase is :walking(trip) and trip.turn % 50 != 0 { continue }
      var by_ctrl_h = App { game: state }, by_backspace = App { game: state }
      expect press(edit by_ctrl_h, "{opening}\x08") == press(edit by_backspace, "{opening}\x7f")
      expect by_ctrl_h == by_backspace and (state.phase is :telling(_) or by_ctrl_h.game == state)
    }

    answers += Int(state.phase is :telling(evening) and evening.answer is not none)
    is_over(state)
  })

  expect answers > 0  // Or else it never took back an answer to the landlady.
}

test "a move that makes two stories is worth telling just once, and the inn offers both" {
  var app = App { game: Game.new(122) }
  expect press(edit app, "\rlllllll").text.lines()[19..21].map(line => line.trim())
    == ["She ate an apple. That was near a puddle.", "That's worth telling."]

  inn = look(play_until(app.game, is_at_inn))
  expect inn.text.contains(each("] She ate an apple.", "] She stepped round a puddle"))
}
