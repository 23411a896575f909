import ./lane { gate }
import ./samples { corridor }

const true_goose = Feature { subject: :goose }

// A goose that starts at the end of the corridor, after that many turns with her at the gate.
fn goose_after(turns: Int, marks: Str, feature: Feature = true_goose) -> Goose {
  lane = corridor(marks, [feature])
  var bird = Goose.new(feature, Point { x: marks.size - 1, y: gate.y })
  for _ in 0..turns { bird = bird.after_turn(gate, lane, [bird]) }
  bird
}

test "it grazes until she's near" { expect goose_after(9, "........").mood is :grazing }

test "it chases, rears, is winded for two turns, and rears again" {
  expect [1, 2, 3, 4, 5, 6].map(turns => goose_after(turns, "...").mood)
    == [:chasing, :rearing([gate]), :winded(2), :winded(1), :chasing, :rearing([gate])]
}

test "it swims, but a hedge stops it" {
  expect goose_after(9, "..~~.").corner.x == 1
  expect goose_after(9, "..%..").corner.x == 3
}

test "a dangerous one strikes from afar, but not into a tunnel" {
  fiery = Feature { subject: :goose, danger: 3 }
  expect goose_after(2, ".....", fiery).threatens(gate)
  expect not goose_after(2, "_#...", fiery).threatens(gate)
}

// What a goose that can't move does next, if that square is the nearest to her of its body.
fn mood_with_beak_at(beak: Point, feature: Feature) -> Mood {
  corner = Point {
    x: if beak.x < gate.x { beak.x - feature.size } else { beak.x },
    y: if beak.y < gate.y { beak.y - feature.size } else { beak.y },
  }

  bird = Goose { ..Goose.new(feature, corner), mood: :chasing }
  bird.after_turn(gate, Lane { features: [feature] }, [bird]).mood
}

test "each of many geese reaches and strikes just as it would alone" {
  for feature in samples.every_form(:goose).filter(form => form.number > 0) {
    alone = Feature { ..feature, number: 0 }
    for beak in lane.points_between(-7, 8).filter(point => point != gate) {
      expect mood_with_beak_at(beak, feature) == mood_with_beak_at(beak, alone)
    }
  }
}

test "one goose always leaves her a square to dodge to" {
  for feature in samples.every_form(:goose) {
    bird = Goose.new(feature, Point { x: 5, y: 5 })
    for prey in lane.points_between(0, 15).filter(point => not bird.covers(point)) {
      marks = bird.aim(prey)
      escapes = Direction.all.map(way => prey.toward(way))
      expect escapes.any(square => not marks.has(square) and not bird.covers(square))
    }
  }
}

test "it waits behind another, and doesn't stand on it" {
  lane = corridor(".....", [true_goose])
  flock = [2, 3].map(x => Goose { ..Goose.new(true_goose, Point { x, y: gate.y }), mood: :chasing })
  expect flock.map(bird => bird.after_turn(gate, lane, flock).corner.x) == [1, 3]
}
