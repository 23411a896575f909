import ./lane { Hazard }
import ./samples { corridor }
import ./things { Feature }

// Each letter is a compass direction, t to throw, or a dot to wait.
fn Walk.go(edit self, moves: Str) {
  for letter in moves.bytes {
    @act(match letter {
      't' => :throw
      '.' => :wait
      else => :go(Direction.all.first_where(way => way.name[0] == letter) else panic("no such way"))
    })
  }
}

fn walked(marks: Str, feature: Feature, moves: Str) -> Walk {
  var trip = Walk.new(corridor(marks, [feature]), 5)
  trip.go(moves)
  trip
}

const lake = Feature { subject: :puddle, size: 1 }

test "walls and edges stop her, and cost no turn" {
  trip = walked("..D", lake, "wns.e")
  expect trip.position.x == 1 and trip.turn == 2 and not trip.has_arrived()
}

test "she needs the oar to cross the lake" {
  stuck = walked(".~D", lake, "ee")
  expect stuck.position.x == 0 and stuck.notices == [:lacks_tool(:puddle, true)]
  expect stuck.account.stories.is_empty()

  across = walked(".o~~D", lake, "eeee")
  expect across.has_arrived() and across.account.stories == [Story { deed: :crossed, step: 4 }]
}

test "cutting a hedge takes a turn, and leaves a way through" {
  trip = walked(".%D", Feature { subject: :hedge }, "eee")
  expect trip.has_arrived() and trip.account.stories == [Story { deed: :cut, step: 1 }]
}

test "a prize is had once, and is worth more as it grows" {
  expect walked(".$.D", Feature { subject: :penny }, "eew").renown == 1
  expect walked(".$.D", Feature { subject: :penny, size: 1, danger: 2 }, "eew").renown == 15
  expect walked(".a.D", Feature { subject: :apple, size: 2 }, "eew").hearts == 8
}

test "a housed penny adds its home's worth, and a housed apple a heart" {
  home: Subject? = each(:puddle, none)
  features = [
    Feature { subject: :puddle, size: 1, number: 1, danger: 2 },
    Feature { subject: :penny, size: 1, home },
    Feature { subject: :apple, size: 1, home },
  ]

  var trip = Walk.new(corridor(".$a.D", features), 5)
  trip.go("eew")
  expect (trip.renown, trip.hearts) == if home is none { (3, 7) } else { (3 + 15, 8) }
}

test "a hazard is marked, and then strikes whoever is on it, until she falls" {
  var boiling = corridor(".-D", [Feature { subject: :puddle, danger: 3 }])
  water = lane.gate.toward(:east)
  boiling.hazards[water] = Hazard { source: :puddle, period: 3, offset: 2 }
  var trip = Walk.new(boiling, 3)
  expect trip.threat_at(water) is none
  trip.go("e")
  expect trip.hearts == 3 and trip.threat_at(water) == :puddle
  trip.go(".")
  expect trip.hearts == 1 and trip.notices == [:hurt_by(:puddle)]
  trip.go("...")
  expect trip.has_fallen()
}

const cross = Feature { subject: :goose }

test "she's pecked if she stands her ground" {
  var trip = Walk.new(corridor("....", [cross], '.', geese: [2]), 5)
  trip.go("..e")
  expect trip.hearts == 4 and trip.account.stories == [Story { deed: :pecked, step: 3 }]
}

test "a step back dodges a cross goose, even if it's one of three" {
  var trip =
    Walk.new(corridor("......", [Feature { ..cross, number: each(0, 1) }], '.', geese: [2]), 5)
  trip.go("e.")
  expect trip.threat_at(trip.position) == :goose
  trip.go("w")
  expect trip.hearts == 5
}

test "she can dodge, and rout the goose while it's winded" {
  var trip = Walk.new(corridor("....", [cross], '.', geese: [2]), 5)
  trip.go("..nsee")
  expect trip.hearts == 5 and trip.geese.is_empty() and trip.renown == 1
  expect trip.account.stories == [Story { deed: :routed, step: 6 }]
}

test "a big goose takes fewer blows from the weapon that grew with it" {
  (marks, blows_left) = each((".c....", 2), ("......", 7))
  var trip = Walk.new(corridor(marks, [Feature { ..cross, size: 2 }], '.', geese: [2]), 5)
  trip.go("ee")
  expect trip.notices == [:struck(blows_left)]
}

test "a housed goose adds its home's worth, even if it's routed elsewhere" {
  green = corridor("....", [lake, Feature { subject: :goose, home: :puddle }], '.', geese: [1])
  var trip = Walk.new(green, 5)
  trip.go("ee")
  expect trip.geese.is_empty() and trip.renown == 4
}

const vicious = Feature { subject: :goose, danger: 1 }

test "a throw takes away a goose's marks at once, and is no blow and no story" {
  var trip = Walk.new(corridor("......", [vicious], '.', geese: [2]), 5)
  trip.go("..")
  expect trip.threat_at(trip.position) == :goose
  trip.go("t")
  expect trip.lane.points().all(point => trip.threat_at(point) is none)
  expect trip.hearts == 5 and trip.turn == 3 and trip.position == lane.gate
  expect trip.tools.is_empty() and trip.lane.at(lane.gate.toward(:east)).item == :tool(:goose)
  expect trip.geese[0].pluck == 2 and trip.renown == 0 and trip.account.stories.is_empty()
  expect trip.notices == [:threw(:goose)]
}

test "a cudgel that she throws and takes up again strikes as hard as ever" {
  var trip = Walk.new(corridor(".c......", [Feature { ..cross, size: 1 }], '.', geese: [4]), 5)
  trip.go("et")
  expect trip.lane.at(trip.position.toward(:east, 2)).item == :tool(:goose)
  trip.go("eee")
  expect trip.notices == [:struck(1)]
}

test "a goose reels for that turn and the next three, and another hit starts the count afresh" {
  var trip = Walk.new(corridor("........", [vicious], '.', geese: [3]), 5)
  trip.tools.push(:puddle)
  trip.go(each("t", "tt", "t..t", "t...t"))
  for _ in 0..4 {
    expect trip.geese[0].corner.x == 3 and trip.threat_at(trip.position) is none
    trip.go(".")
  }

  expect trip.geese[0].corner.x == 2 and trip.threat_at(trip.position) == :goose
}

test "a hazard still strikes as she throws" {
  var trip = Walk.new(corridor("......", [vicious], '.', geese: [4]), 5)
  trip.lane.hazards[lane.gate] = Hazard { source: :molehill, period: 3, offset: 0 }
  trip.go("t")
  expect trip.hearts == 4 and trip.notices == [:threw(:goose), :hurt_by(:molehill)]
}

test "so does another goose" {
  var trip = Walk.new(corridor("......", [Feature { ..vicious, number: 1 }], '.', geese: [2]), 5)
  trip.geese.push(Goose.new(trip.geese[0].feature, lane.gate.toward(:north, 2)))
  trip.go("..t")
  expect trip.hearts == 4
  expect trip.account.stories is [Story { deed: :pecked, lacked_tool: true, .. }]
}

test "with rock between her and the goose, a throw changes nothing and takes no turn" {
  hill = corridor("_#_", [vicious], geese: [2])
  trip = Walk.new(hill, 5)
  expect trip.after(:throw) == Walk { ..trip, notices: [:cannot_throw(:no_target)] }
}

test "she cuts her way to a twig that has dropped in a hedge" {
  green = corridor(".%..", [Feature { subject: :hedge }, vicious], geese: [2])
  var trip = Walk.new(green, 5)
  trip.go("te")
  expect trip.tools == [:hedge]
  trip.go("e")
  expect trip.tools == [:hedge, :goose]
}

// She holds those tools at the gate, with deep water to each side, and a goose three squares east.
fn wading(marks: Str, tools: [Subject]) -> Walk {
  water = corridor(marks, [lake, vicious, Feature { subject: :hedge }], '~', geese: [3])
  Walk { ..Walk.new(water, 5), tools }
}

test "she throws the last tool that she can get back, and the others keep their order" {
  (marks, tool, column, kept) = each(
    ("-~~~", Subject.hedge, 2, [Subject.goose, :puddle]),
    ("--~~", :puddle, 1, [:goose, :hedge]),
  )

  trip = wading(marks, [:goose, :hedge, :puddle]).after(:throw)
  expect trip.notices == [:threw(tool)] and trip.tools == kept
  expect trip.lane.at(lane.gate.toward(:east, column)).item == :tool(tool)
}

test "with only her oar, and deep water all round, a throw changes nothing and takes no turn" {
  var trip = wading("~~~~~", [:puddle])
  trip.position.x += 1
  trip.geese[0].corner.x += 1
  expect trip.after(:throw) == Walk { ..trip, notices: [:cannot_throw(:out_of_reach)] }
}
