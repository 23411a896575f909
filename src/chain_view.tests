import ./errands
import ./player { is_over, play_until }
import ./screens { press }
import ./view { App }

test "every link of every chain can be read" {
  ended = play_until(Game.new(3), is_over)
  for at, thread in ended.tale.threads {
    var app = App { game: ended }
    screen = press(edit app, "c" + "\x1b[C".repeat(at), (200, 24)).text
    expect screen.contains(words.fact(thread)) and screen.contains(words.legend(ended.tale, thread))
    for link in thread.links {
      expect screen.contains("Evening {link.round}. {link.listener.title}")
    }
  }
}

test "a long chain scrolls to its end" {
  var app = App { game: play_until(Game.new(3), is_over) }
  expect not press(edit app, "c", (40, 8)).text.contains("So now")
  expect press(edit app, "\x1b[B".repeat(60), (40, 8)).text.contains("So now")
}

test "on a walk, the chains open at what's ahead, and reading them takes no turn" {
  underway = play_until(Game.new(1), state => {
    state.tale.rounds == 1 and state.phase is :walking(trip) and trip.notices.has(:did(:cut))
  })

  var app = App { game: underway }
  expect press(edit app, "c").text.contains(words.fact(underway.tale.thread(:hedge)))
  expect press(edit app, "\x1b[C\x1b[Bl c").text.contains("Tale 1 of 5")
  expect app.game == underway
}

test "there's no chain to read until the stroll is over" {
  var app = App { game: Game.new(1) }
  expect press(edit app, "c\rc").text.contains("The stroll") and app.chain_page is none
}

test "a tale of four things has just their four tabs, and Escape goes back to it" {
  var app = errands.with_four_stories()
  returning = press(edit app, "123\r").text
  sentences = returning.lines().map(line => line.trim()).filter(line => line.starts_with("She "))
  expect sentences.size == 4
  expect sentences[0] == "She charted a lake, and sounded the depths with her oar."

  tabs = press(edit app, "c").text.lines()[1]
  expect tabs.words().list() == ["puddle", "goose", "hedge", "molehill"]
  expect press(edit app, "\x1b").text == returning
}
