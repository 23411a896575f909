// Which tool she would throw, which goose it would hit, and where it would drop.
part throwing_rules

import ./fetch
import ./goose { Goose }
import ./lane { Direction, Lane, Point }
import ./things { Subject }

const min_range = 2
const max_range = 5

// Of two geese that are as near, she aims at the one that's the earlier of these ways.
const aiming_order: [Direction; 4] = [:east, :west, :north, :south]

pub data Throw { tool_at: Size, goose_at: Size, landing: Point }

pub type Refusal = empty_handed | no_target | no_room | out_of_reach

// `tools` is what she holds, and she throws the last of them that has somewhere to drop.
pub fn plan(lane: Lane, geese: [Goose], from: Point, tools: [Subject]) -> Throw {
  claim if outcome(lane, geese, from, tools) is some(due) {
    succeeds
      and (result.tool_at, result.goose_at) == (due.tool_at, due.goose_at)
      and (result.landing.x, result.landing.y) == (due.x, due.y)
  } else {
    fails
  }

  // Whatever those rules say, the tool covers nothing, and she can get it back without it.
  claim if succeeds {
    (x, y) = (result.landing.x, result.landing.y)
    result.tool_at < tools.size
      and lane.cell(x, y).item is none
      and fetch.can_fetch(lane, from, tools.without(result.tool_at), x, y)
  }

  if tools.is_empty() { fail Refusal.empty_handed }
  target = aim(lane, geese, from) else fail Refusal.no_target

  var refusal = Refusal.no_room
  for tool_at in reverse 0..tools.size {
    invariant last_to_drop(lane, from, tools, tool_at - 1, target.way, target.distance - 1)
      == last_to_drop(lane, from, tools, tools.size - 1, target.way, target.distance - 1)

    kept = tools[..tool_at] + tools[tool_at + 1..]
    for distance in reverse 1..target.distance {
      invariant drop_distance(lane, from, kept, target.way, distance - 1)
        == drop_distance(lane, from, kept, target.way, target.distance - 1)

      landing = from.toward(target.way, distance)
      if lane.at(landing).item is not none { continue }

      // A tool that she couldn't get back might strand her, as her oar would in deep water.
      if fetch.is_sure_to_reach(lane, from, kept, landing) {
        return Throw { tool_at, goose_at: target.goose_at, landing }
      }

      refusal = :out_of_reach
    }
  }

  fail refusal
}

data Target { goose_at: Size, way: Direction, distance: Int }

fn aim(lane: Lane, geese: [Goose], from: Point) -> Target? {
  claim if result is some(target) {
    line_of_throw(lane, geese, from) == (target.way, target.distance)
      and goose_along(geese, from, target.way, target.distance) == target.goose_at
  } else {
    line_of_throw(lane, geese, from) is none
  }

  for distance in min_range..=max_range {
    invariant every nearer in 2..distance { line_at(lane, geese, from, nearer) is none }

    for at, way in aiming_order {
      invariant every earlier in aiming_order[..at] {
        not can_hit(lane, geese, from, earlier, distance)
      }

      goose_at = geese.find_where(bird => bird.covers(from.toward(way, distance))) else continue
      if is_clear(lane, geese, from, way, distance) { return Target { goose_at, way, distance } }
    }
  }

  none
}

// Whether nothing stops a throw short of that distance.
fn is_clear(lane: Lane, geese: [Goose], from: Point, way: Direction, distance: Int) -> Bool {
  claim result == flies_to(lane, geese, from, way, distance)

  for along in 1..distance {
    square = from.toward(way, along)
    if lane.at(square).ground is :rock | :inn | :door { return false }
    if geese.any(bird => bird.covers(square)) { return false }
  }

  true
}
