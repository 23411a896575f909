// Her own account, as it's read under the map, at the inn and in a chain, and what the landlady
// makes of it.
import ./game { Game }
import ./lane { Band, Item, Point }
import ./legend
import ./player { is_at_inn, is_over, play_until, trip_of }
import ./screens { look, press }
import ./things { Deed, Subject }
import ./view { App }
import ./walk { Walk }

fn Game.bands(self, subject: Subject) -> List<Band> {
  trip_of(self).lane.bands.filter(band => band.subject == subject)
}

// Tells those things to Hob, Meg and Grimm, and any fourth to the landlady.
fn App.tell(edit self, subjects: [Subject]) {
  @press_numbers(subjects)
  @game.obey(:carry_on)
}

fn App.press_numbers(edit self, subjects: [Subject]) {
  :telling(evening) = copy @game.phase else panic("she's at the inn")
  for subject in subjects {
    _ = press(edit self, "{player.choice_for(evening, subject) + 1}")
  }
}

// The start of the first tale, after a stroll on which she picked up the penny and the apple.
fn after_telling(subjects: [Subject; 3]) -> App {
  var app = App { game: play_until(Game.new(7), is_at_inn) }
  app.tell(subjects)
  app.game.obey(:carry_on)
  app
}

// She goes round any item, goose or water, if she can.
fn Game.walk_to(edit self, is_goal: fn(Point) -> Bool) {
  while @phase is :walking(trip) and not is_goal(trip.position) {
    expect not trip.has_fallen()
    way = player.heading_for(trip, is_goal, point => {
      cell = trip.lane.at(point)
      cell.item is not none
        or cell.ground is :shallows
        or trip.geese.any(bird => bird.covers(point))
    })

    @obey(:go(way else player.heading_for(trip, is_goal, _ => false) else panic("she's stuck")))
  }
}

fn Game.fetch(edit self, item: Item) {
  place = trip_of(self).lane
  @walk_to(point => place.at(point).item == item)
}

fn Game.walk_to_inn(edit self) {
  place = trip_of(self).lane
  @walk_to(point => place.at(point).ground is :door)
}

// She heeds the warnings, and stops only for tools.
fn Game.hurry_to_inn(edit self) {
  while @phase is :walking(trip) {
    expect not trip.has_fallen()
    way = player.heading_for(
      trip,
      point => trip.lane.at(point).ground is :door or trip.lane.at(point).item is some(:tool(_)),
      point => trip.lane.at(point).item is not none or trip.geese.any(bird => bird.covers(point)),
    )

    @obey(player.careful_move(trip, way else panic("she's stuck")))
  }
}

// She walks at the nearest goose until one flees.
fn Game.rout_goose(edit self) {
  while not trip_of(self).notices.has(:struck(0)) {
    trip = trip_of(self)
    expect not trip.has_fallen()
    way = player.heading_for(
      trip,
      point => trip.geese.any(bird => bird.covers(point)),
      point => trip.lane.at(point).item is not none,
    )
    @obey(:go(way else panic("there's a goose within reach")))
  }
}

test "she has rowed across a lake only once she's on the far shore" {
  var app = after_telling([:puddle, :penny, :apple])
  lake = app.game.bands(:puddle)[0]
  app.game.walk_to(point => point.x == lake.west)
  expect not trip_of(app.game).tools.has(:puddle) and not look(app.game).says("lake")

  app.game.fetch(:tool(:puddle))
  for x in lake.west..lake.east {
    app.game.walk_to(point => point.x == x)
    expect not look(app.game).says("lake")
  }

  app.game.walk_to(point => point.x == lake.east)
  expect look(app.game).says("She rowed across a lake with her oar.")
}

test "she has gone under a hill only once she's out on the far side" {
  var app = after_telling([:molehill, :penny, :apple])
  hill = app.game.bands(:molehill)[0]
  for x in hill.west..hill.east {
    app.game.walk_to(point => point.x == x)
    expect not look(app.game).prose().replace("That was near a hill.", "").contains("hill")
  }

  app.game.walk_to(point => point.x == hill.east)
  expect look(app.game).says("She went under a hill by way of the burrow.")
}

test "she counts the pennies as she picks them up" {
  var app = after_telling([:goose, :penny, :molehill])
  for amount in ["one of three", "two of three", "three"] {
    app.game.fetch(:prize(:penny))
    expect look(app.game).says("She picked up {amount} pennies.")
  }
}

test "Meg hears of one penny in three, and makes it five" {
  var app = after_telling([:apple, :penny, :goose])
  app.game.fetch(:prize(:penny))
  app.game.walk_to_inn()
  expect look(app.game).says("] She picked up one of three pennies.")

  app.tell([:hedge, :penny, :goose])
  expect look(app.game).says("She picked up five pennies.")
  expect look(app.game, chain_of: :penny).says(
    `Evening 2. Tally Meg heard: She picked up one of three pennies. "More! I counted five pennies!" So now: She picked up five pennies.`
  )

  app.game.obey(:carry_on)
  place = trip_of(app.game).lane
  expect place.points().count(point => place.at(point).item == :prize(:penny)) == 5
}

test "shooing one goose beats hurrying past three" {
  var app = after_telling([:apple, :goose, :penny])
  app.game.rout_goose()
  app.game.walk_to_inn()
  expect look(app.game).says("] She shooed one of three cross geese with her twig.")
}

test "a puddle counts once, however often she steps in it" {
  var app = after_telling([:apple, :puddle, :penny])
  place = trip_of(app.game).lane
  puddle = app.game.bands(:puddle)[0]
  for _ in 0..3 {
    app.game.walk_to(point => point.x == puddle.west and place.at(point).ground is :shallows)
    app.game.walk_to(point => point.x < puddle.west)
  }

  app.game.walk_to_inn()
  expect look(app.game).says("] She splashed through one of three puddles, and got her spoon wet.")
}

test "she names the cudgel only if she had it when the goose fled" {
  (is_armed, ending) = each((false, ". That was near a puddle."), (true, " with her cudgel."))
  var app = after_telling([:goose, :penny, :molehill])
  if is_armed { app.game.fetch(:tool(:goose)) }
  app.game.rout_goose()
  if not is_armed { app.game.fetch(:tool(:goose)) }
  app.game.walk_to_inn()
  expect look(app.game).says("] She vanquished one cross pony-sized goose{ending}")

  app.tell([:hedge, :goose, :puddle])
  expect look(app.game, chain_of: :goose).says(
    "heard: She vanquished one cross pony-sized goose{ending} \"More! I counted three cross pony-sized geese!\" So now: She vanquished three cross pony-sized geese with her cudgel."
  )
}

test "each listener heard, word for word, what was picked at the inn" {
  var picked = Set<(Subject, Text)>()  // A key that does nothing shows the same telling again.
  ended = play_until(Game.new(each(u32(1), 2, 7)), manner: :reckless, is_done: state => {
    if state.phase is :telling(evening) and evening.told.last() is some(telling) {
      var before = copy state
      before.obey(:take_back)
      choice = evening.happened.find(telling.event) else panic("she tells only what happened")
      inn = look(before).prose()
      offer = inn.cut_text("[{choice + 1}] ").1 else panic("it was on the list")
      round = state.tale.rounds + 1
      entry = "Evening {round}. {telling.teller.title} heard: {offer.cut('.').0}."
      picked.add((telling.event.subject(), entry))
    }

    is_over(state)
  })

  expect picked.size == 15
  for (subject, entry) in picked { expect look(ended, (80, 40), subject).says(entry) }
}

// The start of the stroll.
fn strolling(seed: u32) -> App {
  var app = App { game: Game.new(seed) }
  app.game.obey(:carry_on)
  app
}

test "a penny is near a place four squares off but not five, and a hedge comes before a molehill" {
  (seed, story) = each(
    (u32(17), "She picked up a penny. That was near a puddle."),
    (6, "She picked up a penny."),
    (27, "She picked up a penny. That was near a hedge."),
  )

  var app = strolling(seed)
  app.game.fetch(:prize(:penny))
  expect look(app.game).says("{story} That's worth telling.")
  app.game.walk_to_inn()
  expect look(app.game).says("] {story}")
  expect look(app.game, chain_of: :penny).says(": {story} Nobody has improved on it yet.")
  expect legend.lines(app.game.tale, 100).any(line => line.fact.trim_end() == story)
}

// At the inn, after a stroll on which she picked up those prizes.
fn after_stroll(seed: u32, prizes: [Subject]) -> App {
  var app = strolling(seed)
  for prize in prizes { app.game.fetch(:prize(prize)) }
  app.game.walk_to_inn()
  app
}

fn Game.prizes_in_each(self, place: Subject, prize: Subject) -> List<Int> {
  columns = trip_of(self).lane.columns
  @bands(place).map(band => {
    columns[band.west..band.east].sum(column => column.count(cell => cell.item == :prize(prize)))
  })
}

// The renown and hearts for each time that she does the deed, if she hunts down all that she can
// with hearts to spare. It leaves out any blow in the same turn.
fn Game.rewards(self, deed: Deed) -> List<(Int, Int)> {
  var trip = Walk.new(trip_of(self).lane, 1000), rewards = List<(Int, Int)>()
  while not trip.has_arrived() {
    (renown, hearts) = (trip.renown, trip.hearts)
    way = player.heading_for(trip, point => trip.geese.any(bird => bird.covers(point)), _ => false)
    trip.act(:go(way else player.heading(trip)))
    harm = trip.notices.sum(notice => if notice is :hurt_by(source) {
      trip.lane.feature(source).harm()
    } else {
      0
    })

    if trip.happened.any(story => story.deed == deed and story.step == trip.turn) {
      rewards.push((trip.renown - renown, trip.hearts + harm - hearts))
    }
  }

  rewards
}

const question = "And where was this?"

test "a penny that was near the puddle becomes three in the middle of a lake" {
  var app = after_stroll(17, [:penny])
  app.press_numbers([:puddle, :penny, :hedge])
  for shown in [question, "Worth 4 renown each"] { expect look(app.game).says(shown) }
  app.press_numbers([:penny])
  expect look(app.game).says(`"Near? It was in the middle of a lake!"`)
  _ = press(edit app, "\r")
  expect look(app.game).says("She picked up three pennies, in the middle of a lake.")

  _ = press(edit app, "\r")
  expect app.game.prizes_in_each(:puddle, :penny) == [3]
  expect app.game.rewards(:pocketed) == List.filled(3, (4, 0))
  for _ in 0..2 { app.game.fetch_by_boat() }
  expect look(app.game).says("She picked up two of three pennies. The last was near a lake.")
}

fn Game.fetch_by_boat(edit self) {
  if not trip_of(self).tools.has(:puddle) { @fetch(:tool(:puddle)) }
  @fetch(:prize(:penny))
}

test "the pennies stay in their home as it grows, and the landlady doesn't ask again" {
  var app = after_stroll(17, [:penny])
  app.tell([:puddle, :penny, :hedge, :penny])
  _ = press(edit app, "\r")
  for _ in 0..2 { app.game.fetch_by_boat() }
  app.game.walk_to_inn()
  app.tell([:hedge, :puddle, :molehill])
  _ = press(edit app, "\r")
  expect app.game.prizes_in_each(:puddle, :penny) == [1, 1, 1]

  app.game =
    play_until(app.game, now => trip_of(now).happened.any(story => story.deed is :pocketed))
  app.game.hurry_to_inn()
  expect look(app.game).says("She picked up one of three pennies. That was near a lake.")
  app.press_numbers([:hedge, :penny, :puddle])
  expect not look(app.game).says("landlady")
  _ = press(edit app, "\r")
  expect look(app.game).says("She picked up five pennies, in the middle of three choppy lakes.")
  _ = press(edit app, "\r")
  expect app.game.prizes_in_each(:puddle, :penny) == [2, 2, 1]
  expect app.game.rewards(:pocketed) == List.filled(5, (10, 0))
  expect look(app.game, chain_of: :penny).says(
    `"More! I counted three pennies!" Evening 1. The landlady heard: She picked up a penny. That was near a puddle. "Near? It was in the middle of a lake!" Evening 3.`
  )
}

test "the landlady doesn't ask about a puddle that hasn't been told for size" {
  var app = after_stroll(17, [:penny])
  app.press_numbers([:hedge, :penny, :puddle])
  expect not look(app.game).says("landlady")
  before = copy app.game
  _ = press(edit app, "123456")
  expect app.game == before
}

test "an answer that's taken back leaves no trace" {
  var app = after_stroll(14, [:penny, :apple])
  for prize in ["a penny", "an apple"] {
    expect look(app.game).says("{prize}. That was near a molehill.")
  }

  app.press_numbers([:molehill, :apple, :penny, :penny])
  expect look(app.game).says(`"Near? It was deep under a hill!"`)
  _ = press(edit app, "\x7f")
  expect look(app.game).says(question)
  app.tell([:apple])
  for told in ["She ate three apples, deep under a hill.", "She picked up an unlucky penny."] {
    expect look(app.game).says(told)
  }

  expect not look(app.game, chain_of: :penny).says("landlady")
  _ = press(edit app, "\r")
  expect app.game.prizes_in_each(:molehill, :apple) == [3]
  expect app.game.rewards(:ate) == List.filled(3, (0, 2))
}

// She goes up to the goose, leads it to such a square, and shoos it once it's beside her.
fn Game.lure_goose(edit self, is_goal: fn(Point) -> Bool) {
  nest = trip_of(self).lane.nests[0]
  @walk_to(point => point.distance(nest) <= 4)
  @walk_to(is_goal)
  while trip_of(self).geese[0].distance(trip_of(self).position) > 1 {
    expect trip_of(self).turn < 200
    @obey(:wait)
  }

  @rout_goose()
}

test "a goose that's shooed by the puddle becomes three in the lake, which she can row past" {
  var app = strolling(1)
  puddle = app.game.bands(:puddle)[0]
  app.game.lure_goose(point => point.x == puddle.east)
  expect look(app.game).says("She shooed one cross goose with her twig. That was near a puddle.")
  app.game.walk_to_inn()
  app.tell([:puddle, :goose, :hedge, :goose])
  expect look(app.game).says("She shooed three cross geese with her twig, in the middle of a lake.")

  _ = press(edit app, "\r")
  expect app.game.rewards(:routed) == List.filled(3, (4, 0))
  app.game.hurry_to_inn()
  expect look(app.game).says("] She hurried past three cross geese, clutching her twig. [")
}

test "a goose that's shooed by the molehill ends as three church-sized geese in one hill" {
  var app = strolling(1)
  place = trip_of(app.game).lane
  app.game.lure_goose(point => place.at(point.toward(:east)).ground is :mound)
  expect look(app.game).says("She shooed one cross goose with her twig. That was near a molehill.")
  app.game.walk_to_inn()
  app.tell([:molehill, :goose, :puddle, :goose])
  for _ in 0..4 {
    app.game = play_until(app.game, is_at_inn)
    app.tell([:goose, :hedge, :puddle])
  }

  for told in ["three cross church-sized geese", ", deep under a hill."] {
    expect look(app.game).says(told)
  }

  _ = press(edit app, "\r")
  [hill] = app.game.bands(:molehill) else panic("there's one hill")
  trip = trip_of(app.game)
  expect trip.geese.map(bird => bird.body().count(square => hill.contains(square))) == [25, 25, 25]
  expect lane.points_between(hill.west - 4, hill.west)
    .any(point => trip.lane.at(point).item == :tool(:goose))
  expect app.game.rewards(:routed) == List.filled(3, (12, 0))
}
