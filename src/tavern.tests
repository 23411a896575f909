const happened: List<Story> = [
  Story { deed: :crossed, step: 5 },
  Story { deed: :pecked, step: 9, near: puddle },
  Story { deed: :cut, step: 14 },
  Story { deed: :ate, step: 20, near: puddle },
]

fn after_telling(choices: [Int]) -> Evening {
  var evening = Evening.new(happened)
  for choice in choices { evening.tell(choice) }
  evening
}

test "each listener hears one thing, and a fourth goes untold" {
  evening = after_telling([3, 0, 1, 2])
  expect evening.next_listener() is none
  expect evening.told == [
    Telling { listener: :hob, story: happened[3] },
    Telling { listener: :meg, story: happened[0] },
    Telling { listener: :grimm, story: happened[1] },
  ]
}

test "she can't tell a thing twice, or one that didn't happen" {
  expect after_telling([0, each(0, -1, 4)]).told.size == 1
}

test "what she takes back can be told again" {
  var evening = after_telling([0])
  evening.take_back()
  evening.take_back()
  expect evening.next_listener() == :hob
  evening.tell(1)
  evening.tell(0)
  expect evening.telling_about(:puddle)?.listener == :meg
}

const puddle = Feature { subject: :puddle }
const lake = Feature { subject: :puddle, size: 1 }

fn asked_about(choices: [Int], features: [Feature]) -> List<Subject> {
  evening = after_telling(choices)
  happened.filter(story => evening.is_asked_about(story, features)).map(story => story.subject())
}

test "the landlady asks about what was told, if it was near a place that has been told for size" {
  expect asked_about([0, 1, 3], [puddle]) == [:goose, :apple]
  expect asked_about([0, 1, 2], [puddle]) == [:goose]
  expect asked_about([3, 1, 2], [lake]) == [:goose, :apple]
  expect asked_about(each([1, 0, 3], [1, 3, 0], [2, 1, 3]), [puddle]).is_empty()
}

test "she doesn't ask too soon, or about a thing that lives there already" {
  expect asked_about([0, 1], [lake]).is_empty()
  expect asked_about([0, 1, 3], [lake, Feature { subject: :goose, home: :puddle }]) == [:apple]
  expect asked_about([0, 1, 2], [lake, Feature { subject: :goose, home: :hedge }]) == [:goose]
}

test "she takes one answer, which is the first thing to be taken back" {
  var evening = after_telling([0, 1, 3])
  for choice in [-1, 0, 2, 4, 3, 1] { evening.answer_with(choice, [puddle]) }
  expect evening.answer == happened[3]
  evening.take_back()
  expect evening == after_telling([0, 1, 3])
}
