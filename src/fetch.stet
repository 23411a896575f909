// Whether she could go and fetch a thing, from where she stands partway through a walk.
part fetch_rules

import ./lane { Direction, Lane, Point, height, touches }
import ./route { can_tread }
import ./things { Subject }

// Whether she can get to that square, with those tools and any that she finds on the way. If she's
// afloat with no oar, she can't take back her first step, so it mustn't matter which way that goes.
pub fn is_sure_to_reach(lane: Lane, from: Point, tools: [Subject], goal: Point) -> Bool {
  claim result == can_fetch(lane, from, tools, goal.x, goal.y)

  if lane.at(from).ground.admits(tools) { return reachable(lane, from, tools).has(goal) }

  shores =
    Direction.all.map(way => from.toward(way)).filter(next => lane.at(next).ground.admits(tools))
  not shores.is_empty() and shores.all(shore => reachable(lane, shore, tools).has(goal))
}

// This leaves out the door, since the walk would end there.
fn reachable(lane: Lane, start: Point, held: [Subject]) -> Set<Point> {
  spec outset = Start { x: start.x, y: start.y, held }
  claim every goal: Point { result.has(goal) == can_walk(lane, outset, goal.x, goal.y) }

  var tools = copy held, reached = Set<Point>()
  var pending: List<Point> = [start], barred = List<Point>()
  spec var tour: List<Point> = []
  while pending.pop() is some(square) {
    invariant is_tour(lane, outset, tour)
    invariant every point: Point { reached.has(point) == tour.has(point) }
    invariant every tool: Subject { tools.has(tool) == has_come_by(lane, outset, tour, tool) }
    invariant every next in pending { adjoins(outset, tour, next) }
    invariant every next in barred {
      adjoins(outset, tour, next) and not can_enter(lane, outset, tour, next)
    }

    invariant every next: Point {
      if adjoins(outset, tour, next) and lane.cell(next.x, next.y).ground is not :door {
        reached.has(next) or pending.has(next) or barred.has(next)
      }
    }

    invariant tour.all_distinct(point => point) and every point in tour { lane.contains(point) }
    decreases (lane.columns.size * height - tour.size, pending.size)

    cell = lane.at(square)
    if reached.has(square) or cell.ground is :door { continue }
    if not cell.ground.admits(tools) {
      barred.push(square)
      continue
    }

    reached.add(square)
    spec tour += [square]
    proof tour_fits_in_lane(lane, tour)
    pending += Direction.all.map(way => square.toward(way))
    if cell.item is some(:tool(found)) {
      tools.push(found)
      pending.append(replace(edit barred, []))
    }
  }

  proof full_tour_has_all(lane, outset, Tour { squares: tour })
  reached
}
