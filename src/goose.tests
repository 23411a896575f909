import ./lane { gate }
import ./samples { corridor }

const true_goose = Feature { subject: :goose }

// A goose that starts at the end of the corridor, after that many turns with her at the gate.
fn goose_after(turns: Int, marks: Str, feature: Feature = true_goose) -> Goose {
  place = corridor(marks, [feature])
  var bird = Goose.new(feature, Point { x: marks.size - 1, y: gate.y })
  for _ in 0..turns { bird = bird.after_turn(gate, place, [bird]) }
  bird
}

test "it grazes until she's near" { expect goose_after(9, "........").mood is :grazing }

test "it chases, rears, is winded for two turns, and rears again" {
  expect [1, 2, 3, 4, 5, 6].map(turns => goose_after(turns, "...").mood)
    == [:chasing, :rearing([gate]), :winded(2), :winded(1), :chasing, :rearing([gate])]
}

test "it swims, but a hedge stops it" {
  expect goose_after(9, "..~~.").corner.x == 1
  expect goose_after(9, "..%..").corner.x == 3
}

test "a dangerous one strikes from afar, but not into a tunnel" {
  fiery = Feature { subject: :goose, danger: 3 }
  expect goose_after(2, ".....", fiery).threatens(gate)
  expect not goose_after(2, "_#...", fiery).threatens(gate)
}

test "one goose always leaves her a square to dodge to" {
  for feature in samples.every_form(:goose) {
    bird = Goose.new(feature, Point { x: 5, y: 5 })
    for prey in lane.points_between(0, 15).filter(point => not bird.covers(point)) {
      marks = bird.aim(prey)
      escapes = Direction.all.map(way => prey.toward(way))
      expect escapes.any(square => not marks.has(square) and not bird.covers(square))
    }
  }
}

test "it waits behind another, and doesn't stand on it" {
  place = corridor(".....", [true_goose])
  flock = [2, 3].map(x => Goose { ..Goose.new(true_goose, Point { x, y: gate.y }), mood: :chasing })
  expect flock.map(bird => bird.after_turn(gate, place, flock).corner.x) == [1, 3]
}
