import random
import ./samples
import ./things { Event }

fn screen_after(
  keys: Str,
  story: Tale = samples.tale_after([]),
  happened: List<Event> = samples.facts,
) -> Text {
  var session = ui.Session.new((80, 24)), evening = Evening.new(happened)
  session.send_keys(keys)
  frame = session.render((edit provider) => with ui.View = edit provider {
    match show(story, evening) {
      some(:tell(choice)) => evening.tell(choice)
      some(:take_back) => evening.take_back()
      else => {}
    }
  })

  frame.text()
}

test "it lists what happened, and says whose turn it is" {
  expect screen_after("")
    .contains(each("[1] She splashed", "[6] She ate an apple.", "tell Big Hob"))
  expect screen_after("1").contains(each("told She splashed", "a lake", "tell Tally Meg"))
}

test "each listener shows what they've made of it" {
  expect screen_after("125").contains(each("a lake", "geese", "unlucky", "Press Enter"))
}

test "Backspace takes a telling back" { expect screen_after("12\x7f") == screen_after("1") }

test "a long outcry fits in its seat" {
  story = samples.tale_after([[0, 2, 1], [0, 2, 1], [0, 2, 1], [0, 1, 2]])
  expect screen_after("2", story).contains("cudgel!")
}

test "her longest stories can all be read at once" (seed: u32) {
  var rng = random.new(seed)
  story = samples.random_tale(4, edit rng)
  happened = story.features().map(feature => {
    events = samples.wordiest_events(feature)
    events.max_by(event => words.account(event, feature).size) else panic("each thing has a deed")
  })

  shown = screen_after("", story, happened).words().list().join(" ")
  for at, feature in story.features() {
    expect shown.contains(words.account(happened[at], feature))
  }
}
