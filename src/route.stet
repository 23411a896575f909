// What it means that she can get somewhere in a lane, and why no goose or hazard can stop her.
part proofs/reach

import ./lane { Cell, Direction, Ground, Lane, gate, height, pocket }
import ./things { Subject }
import ./walk { Walk, pluck_of }

// Where she has got to, and with what.
pub spec data Progress { x: Int, y: Int, tools: List<Subject> }

pub spec fn can_tread(ground: Ground, tools: [Subject]) -> Bool {
  ground.footing is :open or (ground.footing is :needs_tool(tool) and tools.has(tool))
}

spec fn tools_on(cell: Cell) -> [Subject] {
  if cell.item is some(:tool(tool)) { [tool] } else { [] }
}

// Where those steps lead from the gate. It's none if one of them is into a wall, needs a tool that
// she hasn't come by yet, or comes after the door, where a walk ends.
pub spec fn progress(lane: Lane, steps: [Direction]) -> Progress? {
  way = steps.last() else return Progress { x: gate.x, y: gate.y, tools: pocket(lane.features) }
  from = try progress(lane, steps[..steps.size - 1])
  (x, y) = (from.x + way.dx, from.y + way.dy)
  if lane.cell(from.x, from.y).ground is :door { return none }
  if not can_tread(lane.cell(x, y).ground, from.tools) { return none }
  Progress { x, y, tools: from.tools + tools_on(lane.cell(x, y)) }
}

spec data Route { steps: List<Direction> }

spec fn Route.leads_to(self, lane: Lane, x: Int, y: Int, tools: [Subject]) -> Bool {
  progress(lane, @steps) is some(end)
    and end.x == x
    and end.y == y
    and every tool in tools { end.tools.has(tool) }
}

// Some route takes her to that square, with at least those tools.
pub spec fn can_bring(lane: Lane, x: Int, y: Int, tools: [Subject]) -> Bool {
  opaque
  any route: Route { route.leads_to(lane, x, y, tools) }
}

pub spec fn can_reach(lane: Lane, x: Int, y: Int) -> Bool { can_bring(lane, x, y, []) }

// She can get to the inn, and to every tool, prize and goose.
pub spec fn is_passable(lane: Lane) -> Bool {
  (any x in 0..lane.columns.size {
    lane.cell(x, gate.y).ground is :door and can_reach(lane, x, gate.y)
  })
    and every x in 0..lane.columns.size {
      every y in 0..height { lane.cell(x, y).item is none or can_reach(lane, x, y) }
    }
    and every nest in lane.nests { can_reach(lane, nest.x, nest.y) }
}

// Walks those steps by the game's own turns, cutting any hedge and striking any goose that's in the
// way. The game never calls this. It's here for its claims: given enough hearts, she gets there.
pub fn follow(lane: Lane, steps: [Direction], hearts: Size) -> Walk {
  proved require progress(lane, steps) is not none

  // A turn costs at most three. A step takes at most two turns, and a goose at most 17.
  proved require hearts > 3 * (2 * steps.size + 17 * lane.nests.size)

  claim terminates
  claim progress(lane, steps) is some(end) and has_made(result, end) and result.hearts > 0

  var trip = Walk.new(lane, hearts)
  for taken, way in steps {
    invariant progress(lane, steps[..taken]) is some(made) and has_made(trip, made)
    invariant is_no_harder(trip, lane)
    invariant trip.hearts > 3 * (2 * (steps.size - taken) + pluck_of(trip.geese))

    proof every_start_leads_somewhere(lane, steps, taken + 1)
    press_on(edit trip, way, proof_only(lane))
  }

  trip
}

// Holds that key down until she has moved, or until the game would take no more moves.
fn press_on(edit trip: Walk, way: Direction, lane: ProofOnly<Lane>) {
  spec x = old trip.position.x + way.dx
  spec y = old trip.position.y + way.dy
  proved require trip.lane.cell(trip.position.x, trip.position.y).ground is not :door
  proved require can_tread(trip.lane.cell(x, y).ground, trip.tools)
  proved require is_no_harder(trip, lane) and hearts_to_spare(trip) > 6

  claim terminates
  claim has_made(trip, Progress { x, y, tools: old trip.tools })
  claim if lane.cell(x, y).item is some(:tool(tool)) { trip.tools.has(tool) }
  claim is_no_harder(trip, lane) and hearts_to_spare(trip) >= hearts_to_spare(old trip) - 6

  from = trip.position
  while trip.position == from and not trip.has_fallen() and not trip.has_arrived() {
    spec turns_left = if trip.position != from {
      0
    } else if trip.lane.cell(x, y).ground is :hedge {
      2
    } else {
      1
    }

    invariant is_no_harder(trip, lane) and can_tread(trip.lane.cell(x, y).ground, trip.tools)
    invariant trip.position == from
      or (trip.position.x == x and trip.position.y == y and trip.lane.cell(x, y).item is none)
    invariant hearts_to_spare(trip) - 3 * turns_left >= hearts_to_spare(old trip) - 6
    decreases pluck_of(trip.geese) + turns_left

    trip.act(:go(way))
  }
}

spec fn has_made(trip: Walk, made: Progress) -> Bool {
  trip.position.x == made.x
    and trip.position.y == made.y
    and every tool in made.tools { trip.tools.has(tool) }
}

// What she'd have left after routing every goose, at the worst.
spec fn hearts_to_spare(trip: Walk) -> Int { trip.hearts - 3 * pluck_of(trip.geese) }

// Her lane is that one, but for hedges that she has cut and things that she has picked up.
spec fn is_no_harder(trip: Walk, lane: Lane) -> Bool {
  every x: Int {
    every y: Int {
      (was, now) = (lane.cell(x, y), trip.lane.cell(x, y))
      (now.ground == was.ground or (was.ground is :hedge and now.ground is :stubble))
        and if was.item is some(:tool(tool)) { now.item == was.item or trip.tools.has(tool) }
    }
  }
}
