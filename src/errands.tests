// Has her do one particular thing in a game, for a test that follows a script.
import ./game { Game }
import ./lane { Band, Item, Point }
import ./player { trip_of }
import ./screens { press }
import ./things { Subject }
import ./view { App }

// The start of the stroll.
pub fn strolling(seed: u32) -> App {
  var app = App { game: Game.new(seed) }
  app.game.obey(:carry_on)
  app
}

// The first evening on seed 7, after going straight there. The inn lists: 1 puddle, 2 goose,
// 3 hedge and 4 molehill.
pub fn with_four_stories() -> App {
  var app = strolling(7)
  _ = press(edit app, "l".repeat(33))
  app
}

// The first evening on seed 1494. The inn lists: 1 puddle, 2 penny, 3 apple, 4 goose, 5 hedge and
// 6 molehill.
pub fn with_six_stories() -> App {
  var app = strolling(1494)
  _ = press(edit app, "lllllllllklllljjllllllllllllllllllk")
  app
}

pub fn bands_of(state: Game, subject: Subject) -> List<Band> {
  trip_of(state).lane.bands.filter(band => band.subject == subject)
}

// Tells those things to Hob, Meg and Grimm, and any fourth to the landlady, and leaves the inn.
pub fn tell(edit app: App, subjects: [Subject]) {
  press_numbers(edit app, subjects)
  app.game.obey(:carry_on)
}

// The same, but she stays there.
pub fn press_numbers(edit app: App, subjects: [Subject]) {
  :telling(evening) = copy app.game.phase else panic("she's at the inn")
  for subject in subjects {
    _ = press(edit app, "{player.choice_for(evening, subject) + 1}")
  }
}

// She goes round any item, goose or water, if she can.
pub fn walk_to(edit state: Game, is_goal: fn(Point) -> Bool) {
  while state.phase is :walking(trip) and not is_goal(trip.position) {
    expect not trip.has_fallen()
    way = player.heading_for(trip, is_goal, point => {
      cell = trip.lane.at(point)
      cell.item is not none
        or cell.ground is :shallows
        or trip.geese.any(bird => bird.covers(point))
    })

    state.obey(
      :go(way else player.heading_for(trip, is_goal, _ => false) else panic("she's stuck"))
    )
  }
}

pub fn fetch(edit state: Game, item: Item) {
  lane = trip_of(state).lane
  walk_to(edit state, point => lane.at(point).item == item)
}

pub fn walk_to_inn(edit state: Game) {
  lane = trip_of(state).lane
  walk_to(edit state, point => lane.at(point).ground is :door)
}

// She heeds the warnings, and stops only for tools.
pub fn hurry_to_inn(edit state: Game) {
  while state.phase is :walking(trip) {
    expect not trip.has_fallen()
    way = player.heading_for(
      trip,
      point => trip.lane.at(point).ground is :door or trip.lane.at(point).item is some(:tool(_)),
      point => trip.lane.at(point).item is not none or trip.geese.any(bird => bird.covers(point)),
    )

    state.obey(player.careful_move(trip, way else panic("she's stuck")))
  }
}

// She walks at the nearest goose until one flees.
pub fn rout_goose(edit state: Game) {
  while not trip_of(state).notices.has(:goose_fled) {
    trip = trip_of(state)
    expect not trip.has_fallen()
    way = player.heading_for(
      trip,
      point => trip.geese.any(bird => bird.covers(point)),
      point => trip.lane.at(point).item is not none,
    )
    state.obey(:go(way else panic("there's a goose within reach")))
  }
}
