import extra/tui
import ./samples

test "the puddle becomes a lake, and her spoon an oar" {
  puddle = samples.tale_after([[0, 1, 2]]).threads[0]
  expect fact(puddle) == "She splashed through a puddle, and got her spoon wet."
  expect legend(puddle) == "She rowed across a lake with her oar."
}

test "articles and plurals" {
  expect phrase(Feature { subject: :goose }) == "one cross goose"
  expect phrase(Feature { subject: :goose, size: 1, number: 1, danger: 3 })
    == "three fire-breathing pony-sized geese"
  expect phrase(Feature { subject: :puddle, size: 4 }) == "an ocean"
  expect phrase(Feature { subject: :penny, danger: 1 }) == "an unlucky penny"
  expect phrase(Feature { subject: :penny, number: 5 }) == "twelve pennies"
}

test "an adjective never changes how a plural is spelled" {
  for feature in samples.every_form(each(Subject.all)).filter(form => form.number > 0) {
    harmless = Feature { ..feature, danger: 0 }
    expect phrase(feature).words().last() == phrase(harmless).words().last()
  }
}

test "no two features have the same name, so every exaggeration shows" {
  var seen = Set<Text>()
  for subject in Subject.all {
    for code in 0..216 {
      seen.add(phrase(Feature { subject, size: code % 6, number: code / 6 % 6, danger: code / 36 }))
    }
  }

  expect seen.size == 6 * 216
}

test "a chain reads from the fact to the latest telling" {
  puddle = samples.tale_after([[0, 1, 2], [3, 4, 5], [1, 0, 2], [1, 2, 0]]).threads[0]
  expect chain(puddle).map(entry => "{entry.source}\n{entry.words}").join("\n") == """
    The stroll, step 5:
    She splashed through a puddle, and got her spoon wet.
    Evening 1. Big Hob heard: She splashed through a puddle, and got her spoon wet.
    "Bigger! It was a lake, and you should have seen the oar!"
    Evening 3. Tally Meg heard: She rowed across a lake with her oar.
    "More! I counted three lakes!"
    Evening 4. Sexton Grimm heard: She rowed across one of three lakes with her oar.
    "Worse! It was three choppy lakes, mark my words."
    """
}

// That's the room under the map, and in the inn's list, on a screen of 80 by 24.
test "in 72 columns, her account takes one line for a prize and at most two for an obstacle" {
  for feature in samples.every_form(each(Subject.all)) {
    for event in samples.wordiest_events(feature) {
      rows = tui.wrap([tui.Run { text: account(event, feature) }], 72)
      expect rows.size <= if feature.subject.is_obstacle { 2 } else { 1 }
    }
  }
}
