// A search of a lane, as a second opinion on the proof that she can get through it.
import ./lane { Direction, Lane, Point, gate }
import ./samples { corridor }
import ./things { Feature, Subject }
import ./walk { Walk }

// Every square that she can get to from those, with her tools and any that she finds on the way.
fn reachable(lane: Lane, starts: [Point], held: [Subject]) -> Set<Point> {
  var tools = copy held, reached = Set<Point>()
  var pending = copy starts, refused = List<Point>()
  while pending.pop() is some(point) {
    if reached.has(point) { continue }
    cell = lane.at(point)
    if not cell.ground.admits(tools) {
      refused.push(point)
      continue
    }

    reached.add(point)
    if cell.ground is :door { continue }  // The walk ends there.
    for direction in Direction.all { pending.push(point.toward(direction)) }
    if cell.item is some(:tool(subject)) {
      tools.push(subject)
      pending.append(replace(edit refused, []))
    }
  }

  reached
}

// Whether she can get to the inn, and to every tool, prize and goose.
pub fn is_passable(lane: Lane) -> Bool {
  has_every_goal(lane, reachable(lane, [gate], lane.pocket_tools()))
}

// The same from where she has got to. She may be afloat, so it starts with the squares round her.
pub fn is_still_passable(trip: Walk) -> Bool {
  starts = Direction.all.map(way => trip.position.toward(way))
  has_every_goal(trip.lane, reachable(trip.lane, starts, trip.tools))
}

fn has_every_goal(lane: Lane, reached: Set<Point>) -> Bool {
  reached.any(point => lane.at(point).ground is :door)
    and lane.points().all(point => lane.at(point).item is none or reached.has(point))
    and lane.nests.all(nest => reached.has(nest))
}

const enlarged = [Feature { subject: :puddle, size: 1 }, Feature { subject: :hedge, size: 1 }]

test "a lane is passable if each tool can be had before it's needed" {
  expect is_passable(corridor(each("..D", ".-_D", ".o~~D", ".o~s%$D", ".s%o~D"), enlarged))
}

test "it isn't if a tool is missing, wrong or on the far side" {
  expect not is_passable(corridor(each(".~D", ".s~D", ".~oD", ".o~%sD"), enlarged))
}

test "it isn't if the door or a prize is walled off" {
  expect not is_passable(corridor(each("", "...", ".#D", "#.D", ".D#$", ".D$"), enlarged))
}

test "she has her scissors with her until they grow" {
  expect is_passable(corridor(".%D", [Feature { subject: :hedge, number: 2 }]))
  expect not is_passable(corridor(".%D", enlarged))
}
