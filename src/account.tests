// Her own account, as it's read under the map, at the inn and in a chain, and what the landlady
// makes of it.
import random
import extra/term_ui as ui
import ./game { Game }
import ./lane { Band, Item, Point }
import ./player
import ./things { Deed, Subject }
import ./view { App }
import ./walk { Walk }
import ./legend

// The words on the screen, with one space between them.
fn screen(state: Game, chain_of: Subject? = none, rows: Int = 24) -> Text {
  chain_page = state.tale.threads.find_where(thread => thread.subject() == chain_of)
  var app = App { game: state, chain_page }, session = ui.Session.new((80, rows))
  frame = session.render((edit provider) => with ui.View = edit provider { view.show(edit app) })
  frame.text().words().list().join(" ")
}

fn Game.trip(self) -> Walk {
  :walking(trip) = @phase else panic("she's on a walk")
  trip
}

fn Game.bands(self, subject: Subject) -> List<Band> {
  @trip().lane.bands.filter(band => band.subject == subject)
}

// Tells those things to Hob, Meg and Grimm, and any fourth to the landlady.
fn Game.tell(edit self, subjects: [Subject]) {
  @press_numbers(subjects)
  @obey(:carry_on)
}

fn Game.press_numbers(edit self, subjects: [Subject]) {
  :telling(evening) = copy @phase else panic("she's at the inn")
  for subject in subjects {
    choice = evening.happened.find_where(event => event.subject() == subject)
      else panic("she has a story about it")
    @press("{choice + 1}")
  }
}

fn Game.press(edit self, keys: Str) {
  var app = App { game: self }, session = ui.Session.new((80, 24))
  session.send_keys(keys, uses_alt: false)
  _ = session.render((edit provider) => with ui.View = edit provider { view.show(edit app) })
  self = app.game
}

// The start of the first tale, after a stroll on which she picked up the penny and the apple.
fn after_telling(subjects: [Subject; 3]) -> Game {
  var state = player.play_until(7, :careful, now => now.phase is :telling(_))
  state.tell(subjects)
  state.obey(:carry_on)
  state
}

// She goes round any item, goose or water, if she can.
fn Game.walk_to(edit self, is_goal: fn(Point) -> Bool) {
  while @phase is :walking(trip) and not is_goal(trip.position) {
    expect not trip.has_fallen()
    way = player.heading_for(trip, is_goal, point => {
      cell = trip.lane.at(point)
      cell.item is not none
        or cell.ground is :shallows
        or trip.geese.any(bird => bird.covers(point))
    })

    @obey(:go(way else player.heading_for(trip, is_goal, _ => false) else panic("she's stuck")))
  }
}

fn Game.fetch(edit self, item: Item) {
  place = @trip().lane
  @walk_to(point => place.at(point).item == item)
}

fn Game.walk_to_inn(edit self) {
  place = @trip().lane
  @walk_to(point => place.at(point).ground is :door)
}

// She heeds the warnings, and stops only for tools.
fn Game.hurry_to_inn(edit self) {
  while @phase is :walking(trip) {
    expect not trip.has_fallen()
    way = player.heading_for(
      trip,
      point => trip.lane.at(point).ground is :door or trip.lane.at(point).item is some(:tool(_)),
      point => trip.lane.at(point).item is not none or trip.geese.any(bird => bird.covers(point)),
    )

    @obey(player.careful_move(trip, way else panic("she's stuck")))
  }
}

fn Game.play_until(edit self, is_done: fn(Game) -> Bool) {
  var rng = random.new(@seed)
  while not is_done(self) { @obey(player.next_command(self, :careful, edit rng)) }
}

// She walks at the nearest goose until one flees.
fn Game.rout_goose(edit self) {
  while not @trip().notices.has(:struck(0)) {
    trip = @trip()
    expect not trip.has_fallen()
    way = player.heading_for(
      trip,
      point => trip.geese.any(bird => bird.covers(point)),
      point => trip.lane.at(point).item is not none,
    )
    @obey(:go(way else panic("there's a goose within reach")))
  }
}

test "she has rowed across a lake only once she's on the far shore" {
  var state = after_telling([:puddle, :penny, :apple])
  lake = state.bands(:puddle)[0]
  state.walk_to(point => point.x == lake.west)
  expect not state.trip().tools.has(:puddle) and not screen(state).contains("lake")

  state.fetch(:tool(:puddle))
  for x in lake.west..lake.east {
    state.walk_to(point => point.x == x)
    expect not screen(state).contains("lake")
  }

  state.walk_to(point => point.x == lake.east)
  expect screen(state).contains("She rowed across a lake with her oar.")
}

test "she has gone under a hill only once she's out on the far side" {
  var state = after_telling([:molehill, :penny, :apple])
  hill = state.bands(:molehill)[0]
  for x in hill.west..hill.east {
    state.walk_to(point => point.x == x)
    expect not screen(state).replace("That was near a hill.", "").contains("hill")
  }

  state.walk_to(point => point.x == hill.east)
  expect screen(state).contains("She went under a hill by way of the burrow.")
}

test "she counts the pennies as she picks them up" {
  var state = after_telling([:goose, :penny, :molehill])
  for amount in ["one of three", "two of three", "three"] {
    state.fetch(:prize(:penny))
    expect screen(state).contains("She picked up {amount} pennies.")
  }
}

test "Meg hears of one penny in three, and makes it five" {
  var state = after_telling([:apple, :penny, :goose])
  state.fetch(:prize(:penny))
  state.walk_to_inn()
  expect screen(state).contains("] She picked up one of three pennies.")

  state.tell([:hedge, :penny, :goose])
  expect screen(state).contains("She picked up five pennies.")
  expect screen(state, chain_of: :penny).contains(
    `Evening 2. Tally Meg heard: She picked up one of three pennies. "More! I counted five pennies!" So now: She picked up five pennies.`
  )

  state.obey(:carry_on)
  place = state.trip().lane
  expect place.points().count(point => place.at(point).item == :prize(:penny)) == 5
}

test "shooing one goose beats hurrying past three" {
  var state = after_telling([:apple, :goose, :penny])
  state.rout_goose()
  state.walk_to_inn()
  expect screen(state).contains("] She shooed one of three cross geese with her twig.")
}

test "a puddle counts once, however often she steps in it" {
  var state = after_telling([:apple, :puddle, :penny])
  place = state.trip().lane
  puddle = state.bands(:puddle)[0]
  for _ in 0..3 {
    state.walk_to(point => point.x == puddle.west and place.at(point).ground is :shallows)
    state.walk_to(point => point.x < puddle.west)
  }

  state.walk_to_inn()
  expect screen(state)
    .contains("] She splashed through one of three puddles, and got her spoon wet.")
}

test "she names the cudgel only if she had it when the goose fled" {
  (is_armed, ending) = each((false, ". That was near a puddle."), (true, " with her cudgel."))
  var state = after_telling([:goose, :penny, :molehill])
  if is_armed { state.fetch(:tool(:goose)) }
  state.rout_goose()
  if not is_armed { state.fetch(:tool(:goose)) }
  state.walk_to_inn()
  expect screen(state).contains("] She vanquished one cross pony-sized goose{ending}")

  state.tell([:hedge, :goose, :puddle])
  expect screen(state, chain_of: :goose).contains(
    "heard: She vanquished one cross pony-sized goose{ending} \"More! I counted three cross pony-sized geese!\" So now: She vanquished three cross pony-sized geese with her cudgel."
  )
}

test "each listener heard, word for word, what was picked at the inn" {
  var picked = Set<(Subject, Text)>()  // A key that does nothing shows the same telling again.
  ended = player.play_until(each(u32(1), 2, 7), :reckless, state => {
    if state.phase is :telling(evening) and evening.told.last() is some(telling) {
      var before = copy state
      before.obey(:take_back)
      choice = evening.happened.find(telling.event) else panic("she tells only what happened")
      inn = screen(before)
      offer = inn.cut_text("[{choice + 1}] ").1 else panic("it was on the list")
      round = state.tale.rounds + 1
      entry = "Evening {round}. {telling.teller.title} heard: {offer.cut('.').0}."
      picked.add((telling.event.subject(), entry))
    }

    state.phase is :legend
  })

  expect picked.size == 15
  for (subject, entry) in picked { expect screen(ended, subject, rows: 40).contains(entry) }
}

// The start of the stroll.
fn strolling(seed: u32) -> Game {
  var state = Game.new(seed)
  state.obey(:carry_on)
  state
}

test "a penny is near a place four squares off but not five, and a hedge comes before a molehill" {
  (seed, story) = each(
    (u32(17), "She picked up a penny. That was near a puddle."),
    (6, "She picked up a penny."),
    (27, "She picked up a penny. That was near a hedge."),
  )

  var state = strolling(seed)
  state.fetch(:prize(:penny))
  expect screen(state).contains("{story} That's worth telling.")
  state.walk_to_inn()
  expect screen(state).contains("] {story}")
  expect screen(state, chain_of: :penny).contains(": {story} Nobody has improved on it yet.")
  expect legend.lines(state.tale, 100).any(line => line.fact.trim_end() == story)
}

// At the inn, after a stroll on which she picked up those prizes.
fn after_stroll(seed: u32, prizes: [Subject]) -> Game {
  var state = strolling(seed)
  for prize in prizes { state.fetch(:prize(prize)) }
  state.walk_to_inn()
  state
}

fn Game.prizes_in_each(self, place: Subject, prize: Subject) -> List<Int> {
  columns = @trip().lane.columns
  @bands(place).map(band => {
    columns[band.west..band.east].sum(column => column.count(cell => cell.item == :prize(prize)))
  })
}

// The renown and hearts for each time that she does the deed, if she hunts down all that she can
// with hearts to spare. It leaves out any blow in the same turn.
fn Game.rewards(self, deed: Deed) -> List<(Int, Int)> {
  var trip = Walk.new(@trip().lane, 1000), rewards = List<(Int, Int)>()
  while not trip.has_arrived() {
    (renown, hearts) = (trip.renown, trip.hearts)
    way = player.heading_for(trip, point => trip.geese.any(bird => bird.covers(point)), _ => false)
    trip.act(:go(way else player.heading(trip)))
    harm = trip.notices.sum(notice => if notice is :hurt_by(source) {
      trip.lane.feature(source).harm()
    } else {
      0
    })

    if trip.happened.any(story => story.deed == deed and story.step == trip.turn) {
      rewards.push((trip.renown - renown, trip.hearts + harm - hearts))
    }
  }

  rewards
}

const question = "And where was this?"

test "a penny that was near the puddle becomes three in the middle of a lake" {
  var state = after_stroll(17, [:penny])
  state.press_numbers([:puddle, :penny, :hedge])
  for shown in [question, "Worth 4 renown each"] { expect screen(state).contains(shown) }
  state.press_numbers([:penny])
  expect screen(state).contains(`"Near? It was in the middle of a lake!"`)
  state.press("\r")
  expect screen(state).contains("She picked up three pennies, in the middle of a lake.")

  state.press("\r")
  expect state.prizes_in_each(:puddle, :penny) == [3]
  expect state.rewards(:pocketed) == List.filled(3, (4, 0))
  for _ in 0..2 { state.fetch_by_boat() }
  expect screen(state).contains("She picked up two of three pennies. The last was near a lake.")
}

fn Game.fetch_by_boat(edit self) {
  if not @trip().tools.has(:puddle) { @fetch(:tool(:puddle)) }
  @fetch(:prize(:penny))
}

test "the pennies stay in their home as it grows, and the landlady doesn't ask again" {
  var state = after_stroll(17, [:penny])
  state.tell([:puddle, :penny, :hedge, :penny])
  state.press("\r")
  for _ in 0..2 { state.fetch_by_boat() }
  state.walk_to_inn()
  state.tell([:hedge, :puddle, :molehill])
  state.press("\r")
  expect state.prizes_in_each(:puddle, :penny) == [1, 1, 1]

  state.play_until(now => now.trip().happened.any(story => story.deed is :pocketed))
  state.hurry_to_inn()
  expect screen(state).contains("She picked up one of three pennies. That was near a lake.")
  state.press_numbers([:hedge, :penny, :puddle])
  expect not screen(state).contains("landlady")
  state.press("\r")
  expect screen(state).contains("She picked up five pennies, in the middle of three choppy lakes.")
  state.press("\r")
  expect state.prizes_in_each(:puddle, :penny) == [2, 2, 1]
  expect state.rewards(:pocketed) == List.filled(5, (10, 0))
  expect screen(state, chain_of: :penny).contains(
    `"More! I counted three pennies!" Evening 1. The landlady heard: She picked up a penny. That was near a puddle. "Near? It was in the middle of a lake!" Evening 3.`
  )
}

test "the landlady doesn't ask about a puddle that hasn't been told for size" {
  var state = after_stroll(17, [:penny])
  state.press_numbers([:hedge, :penny, :puddle])
  expect not screen(state).contains("landlady")
  before = copy state
  state.press("123456")
  expect state == before
}

test "an answer that's taken back leaves no trace" {
  var state = after_stroll(14, [:penny, :apple])
  for prize in ["a penny", "an apple"] {
    expect screen(state).contains("{prize}. That was near a molehill.")
  }

  state.press_numbers([:molehill, :apple, :penny, :penny])
  expect screen(state).contains(`"Near? It was deep under a hill!"`)
  state.press("\x7f")
  expect screen(state).contains(question)
  state.tell([:apple])
  for told in ["She ate three apples, deep under a hill.", "She picked up an unlucky penny."] {
    expect screen(state).contains(told)
  }

  expect not screen(state, chain_of: :penny).contains("landlady")
  state.press("\r")
  expect state.prizes_in_each(:molehill, :apple) == [3]
  expect state.rewards(:ate) == List.filled(3, (0, 2))
}

// She goes up to the goose, leads it to such a square, and shoos it once it's beside her.
fn Game.lure_goose(edit self, is_goal: fn(Point) -> Bool) {
  nest = @trip().lane.nests[0]
  @walk_to(point => point.distance(nest) <= 4)
  @walk_to(is_goal)
  while @trip().geese[0].distance(@trip().position) > 1 {
    expect @trip().turn < 200
    @obey(:wait)
  }

  @rout_goose()
}

test "a goose that's shooed by the puddle becomes three in the lake, which she can row past" {
  var state = strolling(1)
  puddle = state.bands(:puddle)[0]
  state.lure_goose(point => point.x == puddle.east)
  expect screen(state).contains("She shooed one cross goose with her twig. That was near a puddle.")
  state.walk_to_inn()
  state.tell([:puddle, :goose, :hedge, :goose])
  expect screen(state)
    .contains("She shooed three cross geese with her twig, in the middle of a lake.")

  state.press("\r")
  expect state.rewards(:routed) == List.filled(3, (4, 0))
  state.hurry_to_inn()
  expect screen(state).contains("] She hurried past three cross geese, clutching her twig. [")
}

test "a goose that's shooed by the molehill ends as three church-sized geese in one hill" {
  var state = strolling(1)
  place = state.trip().lane
  state.lure_goose(point => place.at(point.toward(:east)).ground is :mound)
  expect screen(state)
    .contains("She shooed one cross goose with her twig. That was near a molehill.")
  state.walk_to_inn()
  state.tell([:molehill, :goose, :puddle, :goose])
  for _ in 0..4 {
    state.play_until(now => now.phase is :telling(_))
    state.tell([:goose, :hedge, :puddle])
  }

  for told in ["three cross church-sized geese", ", deep under a hill."] {
    expect screen(state).contains(told)
  }

  state.press("\r")
  [hill] = state.bands(:molehill) else panic("there's one hill")
  trip = state.trip()
  expect trip.geese.map(bird => bird.body().count(square => hill.contains(square))) == [25, 25, 25]
  expect lane.points_between(hill.west - 4, hill.west)
    .any(point => trip.lane.at(point).item == :tool(:goose))
  expect state.rewards(:routed) == List.filled(3, (12, 0))
}
