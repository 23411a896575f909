// Which goose a throw would hit, and where the tool would drop.
import ./fetch
import ./goose { Goose }
import ./lane { Direction, Lane, Point }
import ./things { Subject }

const min_range = 2
const max_range = 5

// Of two geese that are as near, she aims at the one that's the earlier of these ways.
const aiming_order: [Direction; 4] = [:east, :west, :north, :south]

pub data Throw { goose_at: Size, landing: Point }

pub type Refusal = empty_handed | no_target | no_room | out_of_reach

// `tools` is what she holds, and she throws the last of them.
pub fn plan(place: Lane, geese: [Goose], from: Point, tools: [Subject]) -> Throw {
  if tools.is_empty() { fail Refusal.empty_handed }
  target = aim(place, geese, from) else fail Refusal.no_target

  var refusal = Refusal.no_room
  for distance in reverse 1..target.distance {
    landing = from.toward(target.way, distance)
    if place.at(landing).item is not none { continue }

    // A tool that she couldn't get back might strand her, as her oar would in deep water.
    if fetch.is_sure_to_reach(place, from, tools[..tools.size - 1], landing) {
      return Throw { goose_at: target.goose_at, landing }
    }

    refusal = :out_of_reach
  }

  fail refusal
}

data Target { goose_at: Size, way: Direction, distance: Int }

fn aim(place: Lane, geese: [Goose], from: Point) -> Target? {
  for distance in min_range..=max_range {
    for way in aiming_order {
      goose_at = geese.find_where(bird => bird.covers(from.toward(way, distance))) else continue
      if is_clear(place, geese, from, way, distance) { return Target { goose_at, way, distance } }
    }
  }

  none
}

// Whether nothing stops a throw short of that distance.
fn is_clear(place: Lane, geese: [Goose], from: Point, way: Direction, distance: Int) -> Bool {
  for along in 1..distance {
    square = from.toward(way, along)
    if place.at(square).ground is :rock | :inn | :door { return false }
    if geese.any(bird => bird.covers(square)) { return false }
  }

  true
}
