// What the landlady makes of a story, from the walk before her question to the walks after it.
import ./errands {
  bands_of, fetch, hurry_to_inn, press_numbers, rout_goose, strolling, tell, walk_to, walk_to_inn,
}
import ./game { Game }
import ./lane { Point, points_between }
import ./player { is_at_inn, play_until, trip_of }
import ./screens { look, press }
import ./things { Deed, Subject }
import ./view { App }
import ./walk { Walk }

// At the inn, after a stroll on which she picked up those prizes.
fn after_stroll(seed: u32, prizes: [Subject]) -> App {
  var app = strolling(seed)
  for prize in prizes { fetch(edit app.game, :prize(prize)) }
  walk_to_inn(edit app.game)
  app
}

fn Game.prizes_in_each(self, place: Subject, prize: Subject) -> List<Int> {
  columns = trip_of(self).lane.columns
  bands_of(self, place).map(band => {
    columns[band.west..band.east].sum(column => column.count(cell => cell.item == :prize(prize)))
  })
}

// The renown and hearts for each time that she does the deed, if she hunts down all that she can
// with hearts to spare. It leaves out any blow in the same turn.
fn Game.rewards(self, deed: Deed) -> List<(Int, Int)> {
  var trip = Walk.new(trip_of(self).lane, 1000), rewards = List<(Int, Int)>()
  while not trip.has_arrived() {
    (renown, hearts) = (trip.renown, trip.hearts)
    way = player.heading_for(trip, point => trip.geese.any(bird => bird.covers(point)), _ => false)
    trip.act(:go(way else player.heading(trip)))
    harm = trip.notices.sum(notice => if notice is :hurt_by(source) {
      trip.lane.feature(source).harm()
    } else {
      0
    })

    if trip.account.stories.any(story => story.deed == deed and story.step == trip.turn) {
      rewards.push((trip.renown - renown, trip.hearts + harm - hearts))
    }
  }

  rewards
}

const question = "And where was this?"

fn Game.fetch_by_boat(edit self) {
  if not trip_of(self).tools.has(:puddle) { fetch(edit self, :tool(:puddle)) }
  fetch(edit self, :prize(:penny))
}

test "a penny that was near the puddle becomes three in the middle of a lake" {
  var app = after_stroll(17, [:penny])
  press_numbers(edit app, [:puddle, :penny, :hedge])
  for shown in [question, "Worth 4 renown each"] { expect look(app.game).says(shown) }
  press_numbers(edit app, [:penny])
  expect look(app.game).says(`"Near? It was in the middle of a lake!"`)
  _ = press(edit app, "\r")
  expect look(app.game).says("She picked up three pennies, in the middle of a lake.")

  _ = press(edit app, "\r")
  expect app.game.prizes_in_each(:puddle, :penny) == [3]
  expect app.game.rewards(:pocketed) == List.filled(3, (4, 0))
  for _ in 0..2 { app.game.fetch_by_boat() }
  expect look(app.game).says("She picked up two of three pennies. The last was near a lake.")
}

test "the pennies stay in their home as it grows, and the landlady doesn't ask again" {
  var app = after_stroll(17, [:penny])
  tell(edit app, [:puddle, :penny, :hedge, :penny])
  _ = press(edit app, "\r")
  for _ in 0..2 { app.game.fetch_by_boat() }
  walk_to_inn(edit app.game)
  tell(edit app, [:hedge, :puddle, :molehill])
  _ = press(edit app, "\r")
  expect app.game.prizes_in_each(:puddle, :penny) == [1, 1, 1]

  app.game =
    play_until(app.game, now => trip_of(now).account.stories.any(story => story.deed is :pocketed))
  hurry_to_inn(edit app.game)
  expect look(app.game).says("She picked up one of three pennies. That was near a lake.")
  press_numbers(edit app, [:hedge, :penny, :puddle])
  expect not look(app.game).says("landlady")
  _ = press(edit app, "\r")
  expect look(app.game).says("She picked up five pennies, in the middle of three choppy lakes.")
  _ = press(edit app, "\r")
  expect app.game.prizes_in_each(:puddle, :penny) == [2, 2, 1]
  expect app.game.rewards(:pocketed) == List.filled(5, (10, 0))
  expect look(app.game, chain_of: :penny).says(
    `"More! I counted three pennies!" Evening 1. The landlady heard: She picked up a penny. That was near a puddle. "Near? It was in the middle of a lake!" Evening 3.`
  )
}

test "the landlady doesn't ask about a puddle that hasn't been told for size" {
  var app = after_stroll(17, [:penny])
  press_numbers(edit app, [:hedge, :penny, :puddle])
  expect not look(app.game).says("landlady")
  before = copy app.game
  _ = press(edit app, "123456")
  expect app.game == before
}

test "an answer that's taken back leaves no trace" {
  var app = after_stroll(14, [:penny, :apple])
  for prize in ["a penny", "an apple"] {
    expect look(app.game).says("{prize}. That was near a molehill.")
  }

  press_numbers(edit app, [:molehill, :apple, :penny, :penny])
  expect look(app.game).says(`"Near? It was deep under a hill!"`)
  _ = press(edit app, "\x7f")
  expect look(app.game).says(question)
  tell(edit app, [:apple])
  for told in ["She ate three apples, deep under a hill.", "She picked up an unlucky penny."] {
    expect look(app.game).says(told)
  }

  expect not look(app.game, chain_of: :penny).says("landlady")
  _ = press(edit app, "\r")
  expect app.game.prizes_in_each(:molehill, :apple) == [3]
  expect app.game.rewards(:ate) == List.filled(3, (0, 2))
}

// She goes up to the goose, leads it to such a square, and shoos it once it's beside her.
fn Game.lure_goose(edit self, is_goal: fn(Point) -> Bool) {
  nest = trip_of(self).lane.nests[0]
  walk_to(edit self, point => point.distance(nest) <= 4)
  walk_to(edit self, is_goal)
  while trip_of(self).geese[0].distance(trip_of(self).position) > 1 {
    expect trip_of(self).turn < 200
    @obey(:wait)
  }

  rout_goose(edit self)
}

test "a goose that's shooed by the puddle becomes three in the lake, which she can row past" {
  var app = strolling(1)
  puddle = bands_of(app.game, :puddle)[0]
  app.game.lure_goose(point => point.x == puddle.east)
  expect look(app.game).says("She shooed one cross goose with her twig. That was near a puddle.")
  walk_to_inn(edit app.game)
  tell(edit app, [:puddle, :goose, :hedge, :goose])
  expect look(app.game).says("She shooed three cross geese with her twig, in the middle of a lake.")

  _ = press(edit app, "\r")
  expect app.game.rewards(:routed) == List.filled(3, (4, 0))
  hurry_to_inn(edit app.game)
  expect look(app.game).says("] She hurried past three cross geese, clutching her twig. [")
}

test "a goose that's shooed by the molehill ends as three church-sized geese in one hill" {
  var app = strolling(1)
  lane = trip_of(app.game).lane
  app.game.lure_goose(point => lane.at(point.toward(:east)).ground is :mound)
  expect look(app.game).says("She shooed one cross goose with her twig. That was near a molehill.")
  walk_to_inn(edit app.game)
  tell(edit app, [:molehill, :goose, :puddle, :goose])
  for _ in 0..4 {
    app.game = play_until(app.game, is_at_inn)
    tell(edit app, [:goose, :hedge, :puddle])
  }

  for told in ["three cross church-sized geese", ", deep under a hill."] {
    expect look(app.game).says(told)
  }

  _ = press(edit app, "\r")
  [hill] = bands_of(app.game, :molehill) else panic("there's one hill")
  trip = trip_of(app.game)
  expect trip.geese.map(bird => bird.body().count(square => hill.contains(square))) == [25, 25, 25]
  expect points_between(hill.west - 4, hill.west)
    .any(point => trip.lane.at(point).item == :tool(:goose))
  expect app.game.rewards(:routed) == List.filled(3, (12, 0))
}
