import extra/tui
import ./samples

test "the puddle becomes a lake, and her spoon an oar" {
  tale = samples.tale_after([[0, 1, 2]])
  puddle = tale.threads[0]
  expect fact(puddle) == "She splashed through a puddle, and got her spoon wet."
  expect legend(tale, puddle) == "She rowed across a lake with her oar."
}

test "a fact names no tool that she lacked, and nor does the legend until she tells of it" {
  var facts = samples.facts
  for edit story in facts[..3] { story.lacked_tool = true }
  var tale = Tale.new(facts), evening = Evening.new(facts)
  for choice in [0, 3, 4] { evening.tell(choice) }
  tale.retell(evening)
  expect tale.threads[..2].map(thread => (fact(thread), legend(tale, thread))) == [
    ("She splashed through a puddle.", "She rowed across a lake with her oar."),
    ("She was pecked by one cross goose.", "She was pecked by one cross goose."),
  ]
}

test "articles and plurals" {
  expect phrase(Feature { subject: :goose }) == "one cross goose"
  expect phrase(Feature { subject: :goose, size: 1, number: 1, danger: 3 })
    == "three fire-breathing pony-sized geese"
  expect phrase(Feature { subject: :puddle, size: 4 }) == "an ocean"
  expect phrase(Feature { subject: :penny, danger: 1 }) == "an unlucky penny"
  expect phrase(Feature { subject: :penny, number: 5 }) == "twelve pennies"
}

test "an adjective never changes how a plural is spelled" {
  for feature in samples.every_form(each(Subject.all)).filter(form => form.number > 0) {
    harmless = Feature { ..feature, danger: 0 }
    expect phrase(feature).words().last() == phrase(harmless).words().last()
  }
}

test "no two features have the same name, so every exaggeration shows" {
  var seen = Set<Text>()
  for subject in Subject.all {
    for code in 0..216 {
      seen.add(phrase(Feature { subject, size: code % 6, number: code / 6 % 6, danger: code / 36 }))
    }
  }

  expect seen.size == 6 * 216
}

fn read_chain(tale: Tale, subject: Subject) -> Text {
  chain(tale, tale.thread(subject)).map(entry => "{entry.source}\n{entry.words}").join("\n")
}

test "a chain reads from the fact to the latest telling" {
  tale = samples.tale_after([[0, 1, 2], [3, 4, 5], [1, 0, 2], [1, 2, 0]])
  expect read_chain(tale, :puddle) == """
    The stroll, step 5:
    She splashed through a puddle, and got her spoon wet.
    Evening 1. Big Hob heard: She splashed through a puddle, and got her spoon wet.
    "Bigger! It was a lake, and you should have seen the oar!"
    Evening 3. Tally Meg heard: She rowed across a lake with her oar.
    "More! I counted three lakes!"
    Evening 4. Sexton Grimm heard: She rowed across one of three lakes with her oar.
    "Worse! It was three choppy lakes, mark my words."
    """
}

// That's the room under the map, and in the inn's list, on a screen of 80 by 24.
test "in 72 columns, her account takes one line for a prize and at most two for an obstacle" {
  for feature in samples.every_form(each(Subject.all)) {
    for story in samples.wordiest_stories(feature) {
      rows = tui.wrap([tui.Run { text: account(story, feature) }], 72)
      expect rows.size <= if feature.subject.is_obstacle { 2 } else { 1 }
    }
  }
}

test "with its whereabouts, it takes at most two" {
  forms = [Subject.puddle, :hedge, :molehill].flat_map(place => samples.every_form(place))
  for feature in samples.every_form(each(Subject.goose, :penny, :apple)) {
    // Each listener hears only five stories in all.
    places =
      forms.filter(place => place.size + feature.size <= 5 and place.danger + feature.danger <= 5)
    for story in samples.wordiest_stories(feature, places.max_by(place => name(place).size)) {
      expect tui.wrap([tui.Run { text: account(story, feature) }], 72).size <= 2
    }
  }
}

test "the landlady's cry keeps the home as it stood that evening, and the legend has it as it is" {
  var tale = samples.tale_after([])
  samples.house(edit tale, [0, 4, 2], :penny, :puddle)
  samples.house(edit tale, [3, 0, 4], :penny, :molehill)
  samples.house(edit tale, [2, 3, 5], :apple, :hedge)
  samples.house(edit tale, [3, 0, 1], :goose, :molehill)
  expect read_chain(tale, :penny) == """
    The stroll, step 23:
    She picked up a penny.
    Evening 1. Tally Meg heard: She picked up a penny. That was near a puddle.
    "More! I counted three pennies!"
    Evening 1. The landlady heard: She picked up a penny. That was near a puddle.
    "Near? It was in the middle of a lake!"
    Evening 2. Sexton Grimm heard: She picked up one of three pennies. That was near a molehill.
    "Worse! It was three unlucky pennies, mark my words."
    Evening 2. The landlady heard: She picked up one of three pennies. That was near a molehill.
    "Near? It was deep under a hill!"
    """

  expect read_chain(tale, :goose)
    .ends_with("near a hill.\n\"Near? It was deep under three crags!\"")
  expect [Subject.goose, :penny, :apple].map(subject => legend(tale, tale.thread(subject))) == [
    "She was pecked by one vicious goose, in spite of her twig, deep under three crags.",
    "She picked up three unlucky pennies, deep under three crags.",
    "She ate a waspy apple, in the heart of a thorny thicket.",
  ]
}
