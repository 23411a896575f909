import random
import ./flood
import ./game { Game }
import ./lane { Band, Ground, gate, points_between }
import ./layout
import ./player { trip_of }
import ./samples { corridor }
import ./screens { press }
import ./things { Feature }
import ./view { App }
import ./walk { Walk }

const middle = Point { x: 8, y: gate.y }

fn open_grass() -> Lane { corridor(".".repeat(20), [], '.') }

fn goose_at(corner: Point) -> Goose { Goose.new(Feature { subject: :goose }, corner) }

// Which of the geese she hits from the middle. Each is so many squares that way from her.
fn hit(spots: [(Direction, Int)], lane: Lane = open_grass()) -> Size {
  geese = spots.map(((way, distance)) => goose_at(middle.toward(way, distance)))
  plan(lane, geese, middle, [:goose]).goose_at
}

test "she hits a goose that's two to five squares away in her row or column" {
  way = each(Direction.all)
  expect hit([(way, each(2..=5))]) == 0
  expect hit([(way, each(1, 6))]) fails :no_target
}

test "she aims at the nearest, and ties go east, west, north, south" {
  expect hit([(:north, 3), (:east, 3)]) == 1
  expect hit([(:north, 2), (:east, 3)]) == 0
  expect hit([(:south, 4), (:north, 4), (:west, 4), (:east, 4)]) == 3
  expect hit([(:south, 4), (:north, 4), (:west, 4)]) == 2
  expect hit([(:south, 4), (:north, 4)]) == 1
}

test "a goose that's next to her shields the one behind it" {
  expect hit([(:east, 1), (:east, 3)]) fails :no_target
  expect hit([(:east, 1), (:east, 3), (:south, 5)]) == 2
}

test "a throw flies over anything but rock or the inn" {
  ground = each(Ground.all)
  var lane = open_grass()
  lane.set_ground(middle.toward(:east), ground)
  expect hit([(:east, 3), (:south, 5)], lane) == if ground is :rock | :inn | :door { 1 } else { 0 }
}

test "she counts to the first square of a large goose that's on her line" {
  cart_sized = Feature { subject: :goose, size: 2 }
  y = middle.y - each(0..=2)
  far = Goose.new(cart_sized, Point { x: 1, y })
  expect plan(open_grass(), [far], middle, [:goose]).landing == middle.toward(:west, 4)

  beside = Goose.new(cart_sized, Point { x: 5, y })
  expect plan(open_grass(), [beside], middle, [:goose]) fails :no_target
}

// The column where one of those tools drops, if she throws from the gate at a goose that's at
// the far end.
fn drop(marks: Str, tools: [Subject], verge: u8 = '#') -> Int {
  bird = goose_at(gate.toward(:east, marks.size - 1))
  plan(corridor(marks, [], verge), [bird], gate, tools).landing.x
}

test "the tool drops as near the goose as it can, but not on a tool or a prize" {
  expect ["......", "....$.", "..oa$.", "..$.a."].map(marks => drop(marks, [:goose]))
    == [4, 3, 1, 3]
  expect drop(".$o.", [:goose]) fails :no_room
  expect drop("....", []) fails :empty_handed
}

test "it drops in deep water or a hedge only if she can get it out" {
  (marks, tool) = each(("..~~.", Subject.puddle), ("..%%.", :hedge))
  expect drop(marks, [tool, :goose]) == 3
  expect drop(marks, [:goose, tool]) == 1 and drop(marks, [:goose]) == 1
  expect drop(marks[1..], [tool]) fails :out_of_reach
  expect drop(".o~~.", [:goose]) == 3
}

test "her scissors go over a hedge only if there's a way round it" {
  expect drop("..%..", [:hedge], '.') == 3 and drop("..%..", [:hedge]) == 1
}

test "she throws her oar from deep water only if she can step ashore" {
  expect drop("~-..", [:puddle]) == 2
  expect drop("~~..", [:puddle]) fails :out_of_reach
}

test "it never drops beyond the edge of the lane" {
  var lane = corridor("....", [], '.')
  lane.set_ground(gate.toward(:east, 2), :nothing)
  expect plan(lane, [goose_at(gate.toward(:east, 3))], gate, [:goose]).landing.x == 1
}

// How many of each tool she holds or could find.
fn census(trip: Walk) -> List<Int> {
  Subject.all.map(tool => {
    trip.tools.count(held => held == tool)
      + trip.lane.columns.sum(column => column.count(cell => cell.item == :tool(tool)))
  })
}

test "however she throws and wanders among pools and hedges, she's never stranded" {
  features = [Subject.puddle, :goose, :hedge].map(subject => Feature { subject })
  var turns_adrift = 0, earlier_tools_thrown = 0
  for seed in 0..300 {
    var rng = random.new(seed), lane = corridor("........D", rng.sample(features, 3))
    lane.bands = [Band { subject: :hedge, west: 0, east: 8 }]
    patch = points_between(1, 8).filter(point => (point.y - gate.y).abs() <= 1)
    for point in patch {
      lane.set_ground(point, [Ground.grass, :deeps, :hedge][rng.below(3)])
    }

    lane.nests = rng.sample(patch, 4)

    var trip = Walk.new(lane, 1000)
    tools = census(trip)
    for _ in 0..100 {
      last_tool = trip.tools.last()
      trip.act(if rng.chance(0.4) { :throw } else { :go(Direction.all[rng.below(4)]) })
      if trip.has_arrived() { break }
      expect flood.is_still_passable(trip) and census(trip) == tools
      turns_adrift += Int(not trip.lane.at(trip.position).ground.admits(trip.tools))
      earlier_tools_thrown += Int(trip.notices is [:threw(tool), ..] and last_tool != tool)
    }
  }

  expect turns_adrift > 0  // Or else she never threw her oar from deep water.
  expect earlier_tools_thrown > 0
}

test "she gets through a tall tale with all her tools, however often she throws them" {
  var throws = 0, refusals = 0
  for seed in 0..20 {
    var rng = random.new(seed)
    tale = samples.random_housed_tale(5, edit rng)
    var trip = Walk.new(layout.build(tale.features(), edit rng), 100_000)
    tools = census(trip)
    while not trip.has_arrived() {
      trip.act(if rng.chance(0.5) { :throw } else { :go(player.heading(trip)) })
      refusals += Int(trip.notices.has(:cannot_throw(:out_of_reach)))
      if trip.notices is [:threw(_), ..] {
        expect flood.is_still_passable(trip) and census(trip) == tools
        throws += 1
      }
    }

    expect trip.tools.size == 3
  }

  expect throws > 100 and refusals > 0
}

// On seed 10's stroll, the goose grazes in her row, and her seventh step east brings it in range.
test "she throws her scissors once the goose is in range, takes them up and routs it" {
  var app = App { game: Game.new(10) }
  expect press(edit app, "\rllllllt").text.contains("No goose is in a clear line")
  expect trip_of(app.game).turn == 6 and trip_of(app.game).tools.size == 3

  screen = press(edit app, "lt")
  expect screen.text.contains("She throws her scissors. The goose reels.")
  expect screen.text.contains("She has her spoon, twig.")
  expect screen.glyph(:east, 3) == "8<" and screen.glyph(:east, 4) == "<g"

  for squares in reverse 1..=3 {
    expect press(edit app, "l").glyph(:east, squares) == "<g"
    expect trip_of(app.game).lane.points().all(point => trip_of(app.game).threat_at(point) is none)
  }

  expect press(edit app, "").text.contains("She takes up her scissors.")
  expect press(edit app, "l").text.contains("Thwack! 1 more blow should do it.")
  expect press(edit app, "l").text.contains("The goose flees.") and trip_of(app.game).hearts == 5
}

test "she throws all three tools, and gathers them before the goose moves" {
  var app = App { game: Game.new(10) }
  thrown = press(edit app, "\rlllllllttt")
  expect [1, 2, 3, 4].map(squares => thrown.glyph(:east, squares)) == ["-D", "+-", "8<", "<g"]
  expect thrown.text.contains("She is empty-handed.")
  expect press(edit app, "t").text.contains("She has nothing to throw.")
    and trip_of(app.game).turn == 10

  gathered = press(edit app, "lll")
  expect gathered.text.contains("She has her spoon, twig, scissors.")
    and gathered.glyph(:east, 1) == "<g"
}

test "she can't throw at a goose that's out of line, or next to her" {
  var app = App { game: Game.new(1) }  // Here the goose grazes one row south of hers.
  expect press(edit app, "\rlllllllt").text.contains("No goose is in a clear line")
  afar = trip_of(app.game)
  expect afar.geese[0].corner == afar.position.toward(:east, 5).toward(:south)

  screen = press(edit app, "lllt")
  expect screen.text.contains("No goose is in a clear line") and screen.warns()
  beside = trip_of(app.game)
  expect beside.turn == 10 and beside.hearts == 5 and beside.tools.size == 3
}

test "once she has fallen she can't throw, and the next try starts with all her tools" {
  var app = App { game: Game.new(10) }
  _ = press(edit app, "\r")
  outset = trip_of(app.game)

  // She throws, and then waits while the goose pecks her hearts away.
  fallen = press(edit app, "lllllllt" + " ".repeat(40)).text
  expect fallen.contains("She falls.") and not fallen.contains("t throw")
  expect press(edit app, "t").text == fallen
  expect press(edit app, "\r").text.contains("She has her spoon, twig, scissors.")
  expect trip_of(app.game).lane == outset.lane
}

test "afloat, she keeps her oar and throws her twig, and then takes it up" {
  stroll = "\rllllllkkklllklllllllllllllljjjjjjllllllllkk"
  tell_of_a_lake_and_three_geese = "231\r"
  shoo_one_by_the_lake = "\rlllkllllljjjjjllllllklklkhhhhlllllllllllklllllllllllllllljlllllk"
  house_the_geese_in_it = "4511\r"
  row_until_one_is_two_squares_south = "\rlljjjlkklllkl"

  var app = App { game: Game.new(173) }
  _ = press(edit app, stroll + tell_of_a_lake_and_three_geese)
  _ = press(edit app, shoo_one_by_the_lake + house_the_geese_in_it)
  expect press(edit app, row_until_one_is_two_squares_south).text.contains("She has her twig, oar.")

  screen = press(edit app, "t").text
  expect screen.contains("She throws her twig. The goose reels.")
  expect screen.contains("She has her oar.")
  trip = trip_of(app.game)
  expect trip.lane.at(trip.position.toward(:south)).item == :tool(:goose)
  expect press(edit app, "j").text.contains("She has her oar, twig.")
}
