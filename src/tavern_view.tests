import random
import ./samples
import ./things { Event }

fn screen_after(
  keys: Str,
  story: Tale = samples.tale_after([]),
  happened: List<Event> = samples.facts,
) -> Text {
  var session = ui.Session.new((80, 24)), evening = Evening.new(happened)
  session.send_keys(keys)
  frame = session.render((edit provider) => with ui.View = edit provider {
    match show(story, evening) {
      some(:tell(choice)) => evening.tell(choice)
      some(:answer(choice)) => evening.answer_with(choice, story.features())
      some(:take_back) => evening.take_back()
      else => {}
    }
  })

  frame.text()
}

test "it lists what happened, and says whose turn it is" {
  expect screen_after("")
    .contains(each("[1] She splashed", "[6] She ate an apple.", "tell Big Hob"))
  expect screen_after("1").contains(each("told She splashed", "a lake", "tell Tally Meg"))
}

test "each listener shows what they've made of it" {
  expect screen_after("125").contains(each("a lake", "geese", "unlucky", "Press Enter"))
}

test "Backspace takes a telling back" { expect screen_after("12\x7f") == screen_after("1") }

test "a long outcry fits in its seat" {
  story = samples.tale_after([[0, 2, 1], [0, 2, 1], [0, 2, 1], [0, 1, 2]])
  expect screen_after("2", story).contains("cudgel!")
}

test "the landlady marks what she asks about, with its worth, and cries out at an answer" {
  story = samples.tale_after([[0, 1, 2]])
  var happened = samples.facts_near(story, :penny, :puddle)
  happened[5].near = happened[4].near
  expect screen_after("516", story, happened).lines()[11..18].map(line => line.trim()) == [
    `The landlady: "And where was this?"`,
    "Answer with a story's number, or press Enter to go on without.",
    "told She rowed across a lake with her oar.",
    "[5] She picked up a penny. That was near a lake.",
    "Worth 6 renown each, in the middle of three lakes.",
    "[6] She ate an apple. That was near a lake.",
    "Worth 2 hearts each, in the middle of three lakes.",
  ]

  expect screen_after("51665", story, happened).lines()[11..17].map(line => line.trim()) == [
    `The landlady: "Near? It was in the middle of three lakes!"`,
    "It's going round the room. Press Enter to hear it come back.",
    "told She rowed across a lake with her oar.",
    "told She picked up a penny. That was near a lake.",
    "told She ate an apple. That was near a lake.",
    "Worth 2 hearts each, in the middle of three lakes.",
  ]
}

fn longest_stories(story: Tale) -> List<Event> {
  places = story.features().filter(feature => feature.subject.is_place)
  near = places.max_by(place => (place.size > 0, words.name(place).size))
  story.features().map(feature => {
    events = samples.wordiest_events(feature, near)
    events.max_by(event => words.account(event, feature).size) else panic("each thing has a deed")
  })
}

test "her longest stories can all be read at once" (seed: u32) {
  var rng = random.new(seed)
  story = samples.random_tale(4, edit rng)
  happened = longest_stories(story)
  shown = screen_after("", story, happened).words().list().join(" ")
  for at, feature in story.features() {
    expect shown.contains(words.account(happened[at], feature))
  }
}

test "so can three that the landlady asks about, and their worth" (seed: u32) {
  var rng = random.new(seed)
  story = samples.random_housed_tale(4, edit rng)
  happened = longest_stories(story)
  shown = screen_after("256", story, happened).words().list().join(" ")
  things = story.features().filter(feature => not feature.subject.is_place)
  for thing in things {
    expect shown.contains(words.account(happened[Int(thing.subject)], thing))
  }

  expect shown.count("Worth ") == things.count(thing => thing.home != happened[1].near?.subject)
}
