// Lemmas about where she can get to.
part of route

proof fn every_start_leads_somewhere(lane: Lane, steps: [Direction], count: Int) {
  require progress(lane, steps) is not none, 0 <= count <= steps.size
  claim progress(lane, steps[..count]) is not none
}

pub proof fn starts_at_gate(lane: Lane) {
  claim can_bring(lane, gate.x, gate.y, pocket(lane.features))
}

pub proof fn brings_fewer(lane: Lane, x: Int, y: Int, tools: [Subject], fewer: [Subject]) {
  require can_bring(lane, x, y, tools), every tool in fewer { tools.has(tool) }
  claim can_bring(lane, x, y, fewer)
}

pub proof fn takes_step(lane: Lane, x: Int, y: Int, way: Direction, tools: [Subject]) {
  spec next = lane.cell(x + way.dx, y + way.dy)

  require can_bring(lane, x, y, tools), lane.cell(x, y).ground is not :door
  require can_tread(next.ground, tools)

  claim can_bring(lane, x + way.dx, y + way.dy, tools)
  claim if next.item is some(:tool(found)) {
    can_bring(lane, x + way.dx, y + way.dy, tools + [found])
  }

  prove every route: Route {
    longer = Route { steps: route.steps + [way] }
    if route.leads_to(lane, x, y, tools) {
      longer.leads_to(lane, x + way.dx, y + way.dy, tools)
        and if next.item is some(:tool(found)) {
          longer.leads_to(lane, x + way.dx, y + way.dy, tools + [found])
        }
    }
  }
}

// Wherever she could tread before, the ground is the same or has become grass, and has the same
// tool.
pub spec fn is_as_open(after: Lane, before: Lane) -> Bool {
  after.features == before.features
    and after.cell(gate.x, gate.y).ground is not :door
    and every x in 0..before.columns.size {
      every y in 0..lane.height {
        (was, now) = (before.cell(x, y), after.cell(x, y))
        was.ground.footing is :solid
          or ((now.ground == was.ground or now.ground is :grass) and tools_on(now) == tools_on(was))
      }
    }
}

proof fn progress_is_kept(before: Lane, after: Lane, steps: [Direction]) {
  require is_as_open(after, before), progress(before, steps) is not none
  claim progress(after, steps) == progress(before, steps)

  if steps.size > 0 { progress_is_kept(before, after, steps[..steps.size - 1]) }
}

pub proof fn routes_are_kept(before: Lane, after: Lane, tools: [Subject]) {
  require is_as_open(after, before)
  claim every x: Int {
    every y: Int {
      if can_bring(before, x, y, tools) { can_bring(after, x, y, tools) }
    }
  }

  prove every route: Route {
    if progress(before, route.steps) is not none {
      progress(after, route.steps) == progress(before, route.steps)
    }
  } by {
    progress_is_kept(before, after, route.steps)
  }
}
