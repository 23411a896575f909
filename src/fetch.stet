// Whether she could go and fetch a thing, from where she stands partway through a walk.
import ./lane { Direction, Lane, Point }
import ./things { Subject }

// Whether she can get to that square, with those tools and any that she finds on the way. If she's
// afloat with no oar, she can't take back her first step, so it mustn't matter which way that goes.
pub fn is_sure_to_reach(place: Lane, from: Point, tools: [Subject], goal: Point) -> Bool {
  if place.at(from).ground.admits(tools) { return reachable(place, from, tools).has(goal) }

  shores =
    Direction.all.map(way => from.toward(way)).filter(next => place.at(next).ground.admits(tools))
  not shores.is_empty() and shores.all(shore => reachable(place, shore, tools).has(goal))
}

// This leaves out the door, since the walk would end there.
fn reachable(place: Lane, start: Point, held: [Subject]) -> Set<Point> {
  var tools = copy held, reached = Set<Point>()
  var pending: List<Point> = [start], barred = List<Point>()
  while pending.pop() is some(square) {
    cell = place.at(square)
    if reached.has(square) or cell.ground is :door { continue }
    if not cell.ground.admits(tools) {
      barred.push(square)
      continue
    }

    reached.add(square)
    pending += Direction.all.map(way => square.toward(way))
    if cell.item is some(:tool(found)) {
      tools.push(found)
      pending.append(replace(edit barred, []))
    }
  }

  reached
}
