import random
import ./errands
import ./lane { Band, Cell, gate }
import ./layout
import ./player { is_at_inn, play_until, trip_of }
import ./samples { corridor }
import ./screens { look, of_walk, press }
import ./things { Feature }
import ./view { App }

fn by_the_lake(marks: Str) -> Walk {
  Walk.new(corridor(marks, [Feature { subject: :puddle, size: 1 }]), 3)
}

test "arrows, hjkl and wasd all move her" {
  keys = each("\x1b[A\x1b[B\x1b[D\x1b[C ", "kjhl ", "wsadx ")
  var commands = List<Command>()
  _ = screens.render(keys, (80, 24), (edit provider) => with ui.View = edit provider {
    if show(Game.new(1), by_the_lake(".D")) is some(command) { commands.push(command) }
  })

  expect commands == [:go(:north), :go(:south), :go(:west), :go(:east), :wait]
}

test "a tale's line of keys fits in 80 columns" {
  var app = App { game: play_until(Game.new(1), state => state.tale.rounds == 1) }
  expect press(edit app, "\r").text.lines()[23].trim()
    == "arrows move, cut, strike   Space wait   t throw   c who says so?   q quit"
}

test "it says which tool she lacks" {
  var trip = by_the_lake(".~D")
  trip.act(:go(:east))
  expect of_walk(trip).text.contains(each("♥ ♥ ♥", "empty-handed", "She needs her oar"))
}

test "it doesn't say which side of a hedge her thrown scissors are on" {
  green =
    corridor(".%..", [Feature { subject: :goose }, Feature { subject: :hedge }], '.', geese: [3])
  trip = Walk.new(green, 5).after(:throw).after(:go(:east))
  expect of_walk(trip).text.contains("She needs her scissors.")
}

test "it names no side for shears that she has thrown, but does for ones that she hasn't found" {
  // She takes the shears, cuts through the thicket, comes back, and throws them over it.
  after_a_throw = "lllllllkkklklllklllllllllllllljjjjjjjhhhhhhhjjtl"
  straight_past_them = "l".repeat(20)
  (walk_into_thicket, hint) = each(
    (after_a_throw, "She needs her shears."),
    (straight_past_them, "She needs her shears, back on this side."),
  )

  var app = errands.with_six_stories()
  errands.tell(edit app, [:hedge, :apple, :goose])
  expect press(edit app, "\r{walk_into_thicket}").text.contains(hint)
}

test "nor for an oar that she has thrown to the far shore" {
  stroll = "\rllllllllllkkkkklllllllllllllllklllljljjjjjl"
  tell_of_a_lake_and_three_geese = "135\r"
  row_nearly_across = "\rlllklllllljjllllll"

  var app = App { game: Game.new(333) }
  _ = press(edit app, stroll + tell_of_a_lake_and_three_geese + row_nearly_across)

  // She throws it at a goose that's ashore, and then tries the deep water to her north.
  expect press(edit app, "tk").text.contains("She needs her oar.")
}

test "it doesn't say that her oar is on this side of a lake that she has crossed by its islets" {
  lake = Feature { subject: :puddle, size: 1, number: 1 }
  var lane = corridor(".-~~~~-.-~D", [lake, Feature { subject: :penny, number: 2 }], '~')
  lane.set_item(gate, :tool(:puddle))
  for x in 2..6 {
    lane.columns[x][gate.y] = Cell { ground: :grass, item: :prize(:penny) }
  }

  var trip = Walk.new(lane, 5)
  for _ in 0..6 { trip.act(:go(:east)) }
  expect of_walk(trip.after(:go(:north))).text.contains("She needs her oar.")

  // It is on this side of the next one.
  for _ in 0..3 { trip.act(:go(:east)) }
  expect of_walk(trip).text.contains("She needs her oar, back on this side.")
}

// Whether she can get to that tool without going through the middle of that obstacle.
fn is_on_her_side(trip: Walk, tool: Subject, obstacle: Band) -> Bool {
  way = player.heading_for(
    trip,
    point => trip.lane.at(point).item == :tool(tool),
    point => point.x == (obstacle.west + obstacle.east) / 2,
  )

  way is not none
}

test "however she throws and wanders, it names a side just for a tool that she hasn't found" {
  var hints = Set<(Subject, Bool, Bool)>()
  for seed in 0..60 {
    var rng = random.new(seed)
    features = [
      Feature { subject: :puddle, size: 1 },
      Feature { subject: :hedge, size: rng.below(3) },
      Feature { subject: :goose, number: 2, home: if seed % 2 == 0 { :puddle } else { none } },
    ]

    var trip = Walk.new(layout.build(rng.sample(features, 3), edit rng), 100_000)
    var found = Set.of(trip.tools)
    while not trip.has_arrived() {
      way = if rng.chance(0.5) { player.heading(trip) } else { Direction.all[rng.below(4)] }
      target = trip.position.toward(way)
      trip.act(if rng.chance(0.3) { :throw } else { :go(way) })
      found.extend(trip.tools)

      said = trip.notices.map(notice => announcement(trip, notice).text).join("").trim()
      if not said.starts_with("She needs") { continue }
      obstacle = trip.lane.band_at(target)
      tool = obstacle.subject
      side = if found.has(tool) { "" } else { ", back on this side" }
      expect said == "She needs her {tool_name(trip, tool)}{side}."
      expect side.is_empty() or is_on_her_side(trip, tool, obstacle)
      hints.add((tool, found.has(tool), is_on_her_side(trip, tool, obstacle)))
    }
  }

  // She lacked each tool before she found it, and after she threw it to either side. But her oar
  // never drops across the water, where she couldn't get it back.
  expect hints.size == 5 and not hints.has((:puddle, true, false))
}

test "it says why she can't throw" {
  (marks, reason) = each(
    ("....", "She has nothing to throw."),
    (".o#.", "No goose is in a clear line, two to five squares away."),
    (".o$.", "There's nowhere for it to drop."),
    (".o~.", "She might never get it back."),
  )

  features = [Subject.puddle, :goose].map(subject => Feature { subject, size: 1 })
  lane = corridor(marks, features, geese: [3])
  trip = Walk.new(lane, 5).after(:go(:east)).after(:throw)
  expect of_walk(trip).text.contains(reason) and trip.turn == 1
}

test "it says what she has, and what has just happened" {
  var trip = by_the_lake(".o~D")
  for _ in 0..3 { trip.act(:go(:east)) }
  expect of_walk(trip).text.contains(each("She has her oar.", "She rowed across a lake"))
}

test "it counts down the blows that a big goose will take, and says when it gets her" {
  var app = errands.with_six_stories()
  errands.tell(edit app, [:goose, :hedge, :apple])

  // She leaves her cudgel lying, and walks into the goose.
  screen = press(edit app, "\rkkk" + "l".repeat(10))
  expect trip_of(app.game).hearts == 4 and not trip_of(app.game).tools.has(:goose)
  expect screen.says(
    "She was mauled by one cross pony-sized goose. Thwack! 4 more blows should do it. The cross pony-sized goose gets her! That's worth telling."
  )

  expect press(edit app, "l").says("Thwack! 3 more blows should do it.")
}

test "when she falls, the tavern protests, and it says what got her" {
  var app = errands.strolling(10)

  // She throws at the goose, and then waits while it pecks her hearts away.
  expect press(edit app, "lllllllt" + " ".repeat(40)).says(
    `She falls. "That's not how it went!" roars the tavern. They'll grant her one more heart, and less of the renown. The cross goose gets her!`
  )
}

test "it says how to go on after a fall" {
  expect of_walk(Walk.new(by_the_lake(".D").lane, 0)).text.contains("Enter walk it again")
}

test "a long account is shown in full, with the notices below it" {
  geese = Feature { subject: :goose, size: 2, number: 1, danger: 2 }
  green = corridor(".c.....", [geese], '.', geese: [3])
  var trip = Walk.new(green, 5)
  trip.act(:go(:east))
  while trip.hearts == 5 { trip.act(:wait) }
  expect of_walk(trip).says(
    "She was mauled by one of three fanged cart-sized geese, and no quarterstaff saved her. The fanged cart-sized goose gets her! That's worth telling."
  )
}

test "a turn is worth telling once if it has any new or better deeds, however many" {
  vicious = Feature { subject: :goose, danger: 1 }
  var busy_turns = 0, busy_turns_with_a_blow = 0
  for seed in 0..100 {
    var rng = random.new(seed)
    marks = rng.sample(["-", "%", "$", "a", "."], 5).join("")
    var green = corridor(".{marks}.D", samples.truth_but(vicious), '.', geese: [rng.below(7)])
    green.nests[0].y += 1  // It starts beside her way, and not in it.
    var trip = Walk.new(green, 1000)
    while not trip.has_arrived() {
      earlier = trip.account.stories.map(story => story.deed)
      trip.act(if rng.chance(0.8) { :go(:east) } else { :wait })
      deeds = trip.account.stories.count(story => not earlier.has(story.deed))
      expect of_walk(trip).text.count("telling.") == Int(deeds > 0)
      busy_turns += Int(deeds > 1)
      busy_turns_with_a_blow += Int(deeds > 1 and trip.notices.has(:hurt_by(:goose)))
    }
  }

  expect busy_turns > busy_turns_with_a_blow > 0
}

test "a move that makes two stories is worth telling just once, and the inn offers both" {
  var app = App { game: Game.new(122) }  // Her seventh step passes the puddle, onto the apple.
  expect press(edit app, "\rlllllll").text.lines()[19..21].map(line => line.trim())
    == ["She ate an apple. That was near a puddle.", "That's worth telling."]

  inn = look(play_until(app.game, is_at_inn))
  expect inn.text.contains(each("] She ate an apple.", "] She stepped round a puddle"))
}

test "it shows exactly her hearts" {
  (hearts, shown) = each((0, "♥ x 0"), (1, "♥"), (3, "♥ ♥ ♥"), (13, "♥ x 13"))
  screen = of_walk(Walk.new(by_the_lake(".D").lane, hearts)).text
  expect screen.lines()[0].words().list().join(" ") == "The stroll {shown} Renown 0"
}
