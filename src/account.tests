// Her own account, first as a walk keeps it, and then as it's read under the map, at the inn and in
// a chain.
import ./errands { bands_of, fetch, rout_goose, strolling, tell, walk_to, walk_to_inn }
import ./game { Game }
import ./legend
import ./player { is_at_inn, is_over, play_until, trip_of }
import ./samples { corridor }
import ./screens { look }
import ./view { App }
import ./words

test "a lake or a hill is listed before a penny that she finds halfway through it" {
  (marks, deed) = each((".o~$~D", Deed.crossed), (".._$_D", Deed.delved))
  near = Feature { subject: deed.subject, size: 1 }
  var lane = corridor(marks, [near, Feature { subject: :penny }])
  lane.bands = [Band { subject: deed.subject, west: 2, east: 5 }]
  var trip = Walk.new(lane, 5)
  trip.go("eeeee")
  expect trip.account.stories == [Story { deed, step: 5 }, Story { deed: :pocketed, step: 3, near }]
}

test "passing a thing counts once, and a better story replaces it" {
  var trip = Walk.new(corridor(".-.D", [Feature { subject: :puddle }], '.'), 5)
  trip.go("nees")
  expect trip.account.stories == [Story { deed: :skirted, step: 3 }]
  trip.go("we")
  expect trip.account.stories == [Story { deed: :crossed, step: 5 }] and trip.renown == 1
}

test "a cudgel that she had for only the second goose isn't in her story" {
  pony_sized = Feature { subject: :goose, size: 1, number: 1 }
  var trip = Walk.new(corridor("....c.......", [pony_sized], '.', geese: [2, 10]), 100)
  trip.go("eeeeee")
  expect trip.geese.size == 1 and trip.tools.is_empty()
  trip.go("eeeeeeeeee")
  expect trip.tools == [:goose]
  expect trip.account.stories is [Story { deed: :routed, count: 2, lacked_tool: true, .. }]
}

test "if she strikes a goose and then runs, she says only that she had her cudgel in hand" {
  pony_sized = Feature { subject: :goose, size: 1 }
  var trip = Walk.new(corridor(".c........", [pony_sized], '.', geese: [3]), 5)
  trip.lane.bands = [Band { subject: :goose, west: 2, east: 6 }]
  trip.go("eense")
  expect trip.notices == [:struck(1)]
  trip.go("nneeewee")
  expect trip.account.stories is [Story { deed: :dodged, .. }]
  expect words.account(trip.account.stories[0], pony_sized)
    == "She outran one cross pony-sized goose, with her cudgel in hand."
}

// The start of the first tale, after a stroll on which she picked up the penny and the apple.
fn after_telling(subjects: [Subject; 3]) -> App {
  var app = App { game: play_until(Game.new(7), is_at_inn) }
  tell(edit app, subjects)
  app.game.obey(:carry_on)
  app
}

test "she has rowed across a lake only once she's on the far shore" {
  var app = after_telling([:puddle, :penny, :apple])
  lake = bands_of(app.game, :puddle)[0]
  walk_to(edit app.game, point => point.x == lake.west)
  expect not trip_of(app.game).tools.has(:puddle) and not look(app.game).says("lake")

  fetch(edit app.game, :tool(:puddle))
  for x in lake.west..lake.east {
    walk_to(edit app.game, point => point.x == x)
    expect not look(app.game).says("lake")
  }

  walk_to(edit app.game, point => point.x == lake.east)
  expect look(app.game).says("She rowed across a lake with her oar.")
}

test "she has gone under a hill only once she's out on the far side" {
  var app = after_telling([:molehill, :penny, :apple])
  hill = bands_of(app.game, :molehill)[0]
  for x in hill.west..hill.east {
    walk_to(edit app.game, point => point.x == x)
    expect not look(app.game).prose().replace("That was near a hill.", "").contains("hill")
  }

  walk_to(edit app.game, point => point.x == hill.east)
  expect look(app.game).says("She went under a hill by way of the burrow.")
}

test "she counts the pennies as she picks them up" {
  var app = after_telling([:goose, :penny, :molehill])
  for amount in ["one of three", "two of three", "three"] {
    fetch(edit app.game, :prize(:penny))
    expect look(app.game).says("She picked up {amount} pennies.")
  }
}

test "Meg hears of one penny in three, and makes it five" {
  var app = after_telling([:apple, :penny, :goose])
  fetch(edit app.game, :prize(:penny))
  walk_to_inn(edit app.game)
  expect look(app.game).says("] She picked up one of three pennies.")

  tell(edit app, [:hedge, :penny, :goose])
  expect look(app.game).says("She picked up five pennies.")
  expect look(app.game, chain_of: :penny).says(
    `Evening 2. Tally Meg heard: She picked up one of three pennies. "More! I counted five pennies!" So now: She picked up five pennies.`
  )

  app.game.obey(:carry_on)
  lane = trip_of(app.game).lane
  expect lane.points().count(point => lane.at(point).item == :prize(:penny)) == 5
}

test "shooing one goose beats hurrying past three" {
  var app = after_telling([:apple, :goose, :penny])
  rout_goose(edit app.game)
  walk_to_inn(edit app.game)
  expect look(app.game).says("] She shooed one of three cross geese with her twig.")
}

test "a puddle counts once, however often she steps in it" {
  var app = after_telling([:apple, :puddle, :penny])
  lane = trip_of(app.game).lane
  puddle = bands_of(app.game, :puddle)[0]
  for _ in 0..3 {
    walk_to(edit app.game, point => point.x == puddle.west and lane.at(point).ground is :shallows)
    walk_to(edit app.game, point => point.x < puddle.west)
  }

  walk_to_inn(edit app.game)
  expect look(app.game).says("] She splashed through one of three puddles, and got her spoon wet.")
}

test "she names the cudgel only if she had it when the goose fled" {
  (is_armed, ending) = each((false, ". That was near a puddle."), (true, " with her cudgel."))
  var app = after_telling([:goose, :penny, :molehill])
  if is_armed { fetch(edit app.game, :tool(:goose)) }
  rout_goose(edit app.game)
  if not is_armed { fetch(edit app.game, :tool(:goose)) }
  walk_to_inn(edit app.game)
  expect look(app.game).says("] She vanquished one cross pony-sized goose{ending}")

  tell(edit app, [:hedge, :goose, :puddle])
  expect look(app.game, chain_of: :goose).says(
    "heard: She vanquished one cross pony-sized goose{ending} \"More! I counted three cross pony-sized geese!\" So now: She vanquished three cross pony-sized geese with her cudgel."
  )
}

test "each listener heard, word for word, what was picked at the inn" {
  var picked = Set<(Subject, Text)>()  // A key that does nothing shows the same telling again.
  ended = play_until(Game.new(each(u32(1), 2, 7)), manner: :reckless, is_done: state => {
    if state.phase is :telling(evening) and evening.told.last() is some(telling) {
      var before = copy state
      before.obey(:take_back)
      choice = evening.happened.find(telling.story) else panic("she tells only what happened")
      inn = look(before).prose()
      offer = inn.cut_text("[{choice + 1}] ").1 else panic("it was on the list")
      round = state.tale.rounds + 1
      entry = "Evening {round}. {telling.listener.title} heard: {offer.cut('.').0}."
      picked.add((telling.story.subject(), entry))
    }

    is_over(state)
  })

  expect picked.size == 15
  for (subject, entry) in picked { expect look(ended, (80, 40), subject).says(entry) }
}

test "a penny is near a place four squares off but not five, and a hedge comes before a molehill" {
  (seed, story) = each(
    (u32(17), "She picked up a penny. That was near a puddle."),
    (6, "She picked up a penny."),
    (27, "She picked up a penny. That was near a hedge."),
  )

  var app = strolling(seed)
  fetch(edit app.game, :prize(:penny))
  expect look(app.game).says("{story} That's worth telling.")
  walk_to_inn(edit app.game)
  expect look(app.game).says("] {story}")
  expect look(app.game, chain_of: :penny).says(": {story} Nobody has improved on it yet.")
  expect legend.lines(app.game.tale, 100).any(line => line.fact.trim_end() == story)
}
