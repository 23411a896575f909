// The rules of a turn, as README.md and NOTES.md give them, for the claims on a Walk. They use none
// of the code's own numbers or helpers, so that one slip can't change both.
part of walk

// What a key comes to. A goose in her way is struck, whatever ground it stands on.
spec type Move =
  | wait
  | blocked
  | strike(goose_at: Int)
  | cut(x: Int, y: Int)
  | step(x: Int, y: Int)
  | throw(tool: Subject, throwing.Outcome)

spec fn Walk.move_for(self, action: Action) -> Move {
  match action {
    :go(way) => @move_toward(way)
    :wait => :wait
    :throw => {
      hit = throwing.outcome(@lane, @geese, @position, @tools) else return :blocked
      tool = @tools.get(hit.tool_at) else return :blocked
      :throw(tool, hit)
    }
  }
}

spec fn Walk.move_toward(self, way: Direction) -> Move {
  (x, y) = (@position.x + way.dx, @position.y + way.dy)
  if @geese.find_where(bird => bird.stands_on(x, y)) is some(at) { return :strike(at) }

  match @lane.cell(x, y).ground {
    :nothing | :rock | :inn => :blocked
    :deeps => if @tools.has(:puddle) { :step(x, y) } else { :blocked }
    :hedge => if @tools.has(:hedge) { :cut(x, y) } else { :blocked }
    :grass | :shallows | :stubble | :mound | :tunnel | :door => :step(x, y)
  }
}

// The geese once she has moved, and before they do. One with no pluck left has fled.
spec fn Walk.geese_after(self, move: Move) -> [Goose] {
  if move is :throw(_, hit) and @geese.get(hit.goose_at) is some(target) {
    return @geese.with_item_at(hit.goose_at, Goose { ..target, mood: :winded(4) })
  }

  :strike(at) = move else return @geese
  bird = @geese.get(at) else return @geese
  force = if bird.feature.size > 0 and @tools.has(:goose) { 3 } else { 1 }
  if bird.pluck <= force { return @geese.without(at) }
  @geese.with_item_at(at, Goose { ..bird, pluck: bird.pluck - force })
}

// Those geese have had their turn, and each one that was winded has sat it out.
spec fn have_rested(before: [Goose], after: [Goose]) -> Bool {
  after.size == before.size and every at, bird in before { after[at].has_rested_since(bird) }
}

// The most blows that it could take to rout them all.
pub spec fn pluck_of(geese: [Goose]) -> Int { geese.sum(bird => max(bird.pluck, 1)) }

spec fn Walk.tools_after(self, move: Move) -> [Subject] {
  match move {
    :step(x, y) if @lane.cell(x, y).item is some(:tool(found)) => @tools + [found]
    :throw(_, hit) if 0 <= hit.tool_at < @tools.size => @tools.without(hit.tool_at)
    else => @tools
  }
}

// Between her hands and the map, there are as many of each tool as there were.
spec fn Walk.has_tools_of(self, before: Walk) -> Bool {
  every tool: Subject {
    @tools.count(held => held == tool) + @lane.tools_lying(tool)
      == before.tools.count(held => held == tool) + before.lane.tools_lying(tool)
  }
}

// She takes what she steps on, and leaves stubble where she cuts and a tool where it drops. The
// rest of the lane stays.
spec fn is_left_by(move: Move, before: Lane, after: Lane) -> Bool {
  identical(after, Lane { ..before, columns: after.columns })
    and after.columns.size == before.columns.size
    and every x: Int {
      every y: Int {
        was = before.cell(x, y)
        after.cell(x, y) == Cell {
          ground: if move == :cut(x, y) { :stubble } else { was.ground },
          item: match move {
            :throw(tool, hit) if (hit.x, hit.y) == (x, y) => :tool(tool)
            else => if move == :step(x, y) { none } else { was.item }
          },
        }
      }
    }
}

spec fn Walk.hearts_gained(self, move: Move) -> Int {
  :step(x, y) = move else return 0
  if @lane.cell(x, y).item != :prize(:apple) { return 0 }
  apple = @lane.form_of(:apple)
  apple.size + if apple.home is none { 1 } else { 2 }
}

// If she ends that move on that square. She takes at most one blow, and a goose's comes first.
spec fn Walk.hearts_lost(self, move: Move, square: Point) -> Int {
  if move is :blocked { return 0 }
  if @geese_after(move).any(bird => bird.mood is :rearing(marks) and marks.has(square)) {
    return cost_of_blow(@lane.form_of(:goose))
  }

  hazard = @lane.hazards.get(square) else return 0
  if (@turn + hazard.offset) % hazard.period != 0 { return 0 }
  cost_of_blow(@lane.form_of(hazard.source))
}

spec fn cost_of_blow(source: Feature) -> Int {
  if source.danger >= 5 { 3 } else if source.danger >= 3 { 2 } else { 1 }
}

// For a goose that she routs, a penny that she picks up, or another obstacle that she passes.
spec fn Walk.renown_gained(self, move: Move) -> Int {
  if move is :strike(at) and @geese.get(at) is some(bird) {
    return if @geese_after(move).size < @geese.size {
      renown_with_home(bird.feature, @lane)
    } else {
      0
    }
  }

  :step(x, y) = move else return 0
  renown_for_prize(@lane, x, y)
    + if x > @furthest_column { renown_for_passing(@lane, x) } else { 0 }
}

spec fn renown_for_prize(lane: Lane, x: Int, y: Int) -> Int {
  some(:prize(subject)) = lane.cell(x, y).item else return 0
  if subject is :apple { 0 } else { renown_with_home(lane.form_of(subject), lane) }
}

spec fn renown_for_passing(lane: Lane, column: Int) -> Int {
  passed = lane.bands.first_where(band => band.east == column) else return 0
  if passed.subject is :goose { 0 } else { renown_for(lane.form_of(passed.subject)) }
}

spec fn renown_for(thing: Feature) -> Int { (2 * thing.size + 1) * (2 * thing.danger + 1) }

spec fn renown_with_home(thing: Feature, lane: Lane) -> Int {
  renown_for(thing) + if thing.home is some(home) { renown_for(lane.form_of(home)) } else { 0 }
}

// She has made that move, and nothing has struck her or moved since.
spec fn Walk.is_after_move(self, before: Walk, move: Move) -> Bool {
  square = if move is :step(x, y) { (x, y) } else { (before.position.x, before.position.y) }
  (@position.x, @position.y) == square
    and @furthest_column
      == if move is :step(x, _) { max(before.furthest_column, x) } else { before.furthest_column }
    and @hearts == before.hearts + before.hearts_gained(move)
    and @renown == before.renown + before.renown_gained(move)
    and @tools == before.tools_after(move)
    and @geese == before.geese_after(move)
    and is_left_by(move, before.lane, @lane)
    and @says_where(before.account.stories)
    and if before.has_story_of_all_passed() { @has_story_of_all_passed() }
    and if before.keeps_count() { @keeps_count() }
    and if before.lane.is_banded() {
      @adds_only(before.account.stories, [:touch, :prize, :passing, :rout])
    }
}
