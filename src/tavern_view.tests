import random
import ./samples
import ./screens { of_inn }
import ./things { Event }

const untold = samples.tale_after([])

test "it lists what happened, and says whose turn it is" {
  expect of_inn(untold, samples.facts, "").text
    .contains(each("[1] She splashed", "[6] She ate an apple.", "tell Big Hob"))
  expect of_inn(untold, samples.facts, "1").text
    .contains(each("told She splashed", "a lake", "tell Tally Meg"))
}

test "each listener shows what they've made of it" {
  expect of_inn(untold, samples.facts, "125").text
    .contains(each("a lake", "geese", "unlucky", "Press Enter"))
}

test "Backspace takes a telling back" {
  expect of_inn(untold, samples.facts, "12\x7f").text == of_inn(untold, samples.facts, "1").text
}

test "a long outcry fits in its seat" {
  story = samples.tale_after([[0, 2, 1], [0, 2, 1], [0, 2, 1], [0, 1, 2]])
  expect of_inn(story, samples.facts, "2").text.contains("cudgel!")
}

test "the landlady marks what she asks about, with its worth, and cries out at an answer" {
  story = samples.tale_after([[0, 1, 2]])
  var happened = samples.facts_near(story, :penny, :puddle)
  happened[5].near = happened[4].near
  expect of_inn(story, happened, "516").text.lines()[11..18].map(line => line.trim()) == [
    `The landlady: "And where was this?"`,
    "Answer with a story's number, or press Enter to go on without.",
    "told She rowed across a lake with her oar.",
    "[5] She picked up a penny. That was near a lake.",
    "Worth 6 renown each, in the middle of three lakes.",
    "[6] She ate an apple. That was near a lake.",
    "Worth 2 hearts each, in the middle of three lakes.",
  ]

  expect of_inn(story, happened, "51665").text.lines()[11..17].map(line => line.trim()) == [
    `The landlady: "Near? It was in the middle of three lakes!"`,
    "It's going round the room. Press Enter to hear it come back.",
    "told She rowed across a lake with her oar.",
    "told She picked up a penny. That was near a lake.",
    "told She ate an apple. That was near a lake.",
    "Worth 2 hearts each, in the middle of three lakes.",
  ]
}

fn longest_stories(story: Tale) -> List<Event> {
  places = story.features().filter(feature => feature.subject.is_place)
  near = places.max_by(place => (place.size > 0, words.name(place).size))
  story.features().map(feature => {
    events = samples.wordiest_events(feature, near)
    events.max_by(event => words.account(event, feature).size) else panic("each thing has a deed")
  })
}

test "her longest stories can all be read at once" (seed: u32) {
  var rng = random.new(seed)
  story = samples.random_tale(4, edit rng)
  happened = longest_stories(story)
  shown = of_inn(story, happened, "").prose()
  for at, feature in story.features() {
    expect shown.contains(words.account(happened[at], feature))
  }
}

test "so can three that the landlady asks about, and their worth" (seed: u32) {
  var rng = random.new(seed)
  story = samples.random_housed_tale(4, edit rng)
  happened = longest_stories(story)
  shown = of_inn(story, happened, "256").prose()
  things = story.features().filter(feature => not feature.subject.is_place)
  for thing in things {
    expect shown.contains(words.account(happened[Int(thing.subject)], thing))
  }

  expect shown.count("Worth ") == things.count(thing => thing.home != happened[1].near?.subject)
}
