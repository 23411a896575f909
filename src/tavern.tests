const happened: List<Event> = [
  Event { deed: :crossed, step: 5 },
  Event { deed: :pecked, step: 9 },
  Event { deed: :cut, step: 14 },
  Event { deed: :ate, step: 20 },
]

fn after_telling(choices: [Int]) -> Evening {
  var evening = Evening.new(happened)
  for choice in choices { evening.tell(choice) }
  evening
}

test "each listener hears one thing, and a fourth goes untold" {
  evening = after_telling([3, 0, 1, 2])
  expect evening.listener() is none
  expect evening.told == [
    Telling { teller: :miller, event: happened[3] },
    Telling { teller: :shepherd, event: happened[0] },
    Telling { teller: :sexton, event: happened[1] },
  ]
}

test "she can't tell a thing twice, or one that didn't happen" {
  expect after_telling([0, each(0, -1, 4)]).told.size == 1
}

test "what she takes back can be told again" {
  var evening = after_telling([0])
  evening.take_back()
  evening.take_back()
  expect evening.listener() == :miller
  evening.tell(1)
  evening.tell(0)
  expect evening.telling_about(:puddle)?.teller == :shepherd
}
