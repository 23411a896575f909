import random
import ./errands
import ./game { Game }
import ./player { is_over, play_until }
import ./samples
import ./screens { look, of_inn, press }
import ./things { Story }
import ./view { App }

const untold = samples.tale_after([])

test "it lists what happened, and says whose turn it is" {
  expect of_inn(untold, samples.facts, "").text
    .contains(each("[1] She splashed", "[6] She ate an apple.", "tell Big Hob"))
  expect of_inn(untold, samples.facts, "1").text
    .contains(each("told She splashed", "a lake", "tell Tally Meg"))
}

test "with no penny or apple it lists four stories, and 5 and 6 change nothing" {
  var app = errands.with_four_stories()
  (before, inn) = (copy app, look(app.game).text)
  expect before.game.phase is :telling(evening)
    and evening.happened.map(story => story.subject()) == [:puddle, :goose, :hedge, :molehill]
  expect inn.count("] She ") == 4 and inn.lines()[23].trim().starts_with("1-4 tell")
  expect press(edit app, each("5", "6")).text == inn and app == before
}

test "each listener shows what they've made of it" {
  expect of_inn(untold, samples.facts, "125").text
    .contains(each("a lake", "geese", "unlucky", "Press Enter"))
}

test "Backspace takes a telling back" {
  expect of_inn(untold, samples.facts, "12\x7f").text == of_inn(untold, samples.facts, "1").text
}

test "Ctrl-H takes back the apple, and leaves the hedge told" {
  var app = errands.with_six_stories()
  errands.press_numbers(edit app, [:hedge, :apple])
  screen = press(edit app, "\x08").text
  expect screen.contains("What does she tell Tally Meg, who stretches the number of things?")
  expect app.game.phase is :telling(evening)
    and evening.told.map(telling => telling.story.subject()) == [:hedge]
}

test "on every kind of screen, Ctrl-H does just what Backspace does, and never moves her" {
  var answers = 0
  _ = play_until(Game.new(1), talk: :with_answers, is_done: state => {
    // These keys open a chain, or the question about quitting.
    for opening in ["", "c", "q"] {
      if state.phase is :walking(trip) and trip.turn % 50 != 0 { continue }
      var by_ctrl_h = App { game: state }, by_backspace = App { game: state }
      expect press(edit by_ctrl_h, "{opening}\x08") == press(edit by_backspace, "{opening}\x7f")
      expect by_ctrl_h == by_backspace and (state.phase is :telling(_) or by_ctrl_h.game == state)
    }

    answers += Int(state.phase is :telling(evening) and evening.answer is not none)
    is_over(state)
  })

  expect answers > 0  // Or else it never took back an answer to the landlady.
}

test "a long outcry fits in its seat" {
  tale = samples.tale_after([[0, 2, 1], [0, 2, 1], [0, 2, 1], [0, 1, 2]])
  expect of_inn(tale, samples.facts, "2").text.contains("cudgel!")
}

test "the landlady marks what she asks about, with its worth, and cries out at an answer" {
  tale = samples.tale_after([[0, 1, 2]])
  var happened = samples.facts_near(tale, :penny, :puddle)
  happened[5].near = happened[4].near
  expect of_inn(tale, happened, "516").text.lines()[11..18].map(line => line.trim()) == [
    `The landlady: "And where was this?"`,
    "Answer with a story's number, or press Enter to go on without.",
    "told She rowed across a lake with her oar.",
    "[5] She picked up a penny. That was near a lake.",
    "Worth 6 renown each, in the middle of three lakes.",
    "[6] She ate an apple. That was near a lake.",
    "Worth 2 hearts each, in the middle of three lakes.",
  ]

  expect of_inn(tale, happened, "51665").text.lines()[11..17].map(line => line.trim()) == [
    `The landlady: "Near? It was in the middle of three lakes!"`,
    "It's going round the room. Press Enter to hear it come back.",
    "told She rowed across a lake with her oar.",
    "told She picked up a penny. That was near a lake.",
    "told She ate an apple. That was near a lake.",
    "Worth 2 hearts each, in the middle of three lakes.",
  ]
}

fn longest_stories(tale: Tale) -> List<Story> {
  places = tale.features().filter(feature => feature.subject.is_place)
  near = places.max_by(place => (place.size > 0, words.name(place).size))
  tale.features().map(feature => {
    stories = samples.wordiest_stories(feature, near)
    stories.max_by(story => words.account(story, feature).size) else panic("each thing has a deed")
  })
}

test "her longest stories can all be read at once" (seed: u32) {
  var rng = random.new(seed)
  tale = samples.random_tale(4, edit rng)
  happened = longest_stories(tale)
  shown = of_inn(tale, happened, "").prose()
  for at, feature in tale.features() { expect shown.contains(words.account(happened[at], feature)) }
}

test "so can three that the landlady asks about, and their worth" (seed: u32) {
  var rng = random.new(seed)
  tale = samples.random_housed_tale(4, edit rng)
  happened = longest_stories(tale)
  shown = of_inn(tale, happened, "256").prose()
  things = tale.features().filter(feature => not feature.subject.is_place)
  for thing in things {
    expect shown.contains(words.account(happened[Int(thing.subject)], thing))
  }

  expect shown.count("Worth ") == things.count(thing => thing.home != happened[1].near?.subject)
}
