// One trip along a lane, and the rules of each turn. What she can tell of it afterward is left to
// the `record` methods, in account.stet.
part account, walk_rules, account_rules

import ./goose { Goose }
import ./lane { Band, Cell, Direction, Lane, Point, pocket }
import ./things { Deed, Feature, Story, Subject, is_about }
import ./throwing { Refusal }

// The pluck that a goose loses to a blow from the weapon that grew with it. Any other blow takes
// one.
const weapon_force = 3

// How far she can see underground.
const sight_in_the_dark = 4

pub type Action = go(Direction) | wait | throw

// Something for the player to be told.
pub type Notice =
  | did(Deed)
  | found_tool(Subject)
  | lacks_tool(Subject, is_on_this_side: Bool)
  | hurt_by(Subject)
  | struck(blows_left: Int)
  | goose_fled
  | threw(Subject)
  | cannot_throw(Refusal)

pub type Walk {
  pub readonly lane: Lane,
  pub readonly geese: List<Goose>,
  pub readonly position: Point = lane.gate,
  pub readonly hearts: Size,
  pub readonly tools: List<Subject>,
  pub readonly renown: Size = 0,
  pub readonly turn: Size = 0,
  pub readonly account: Account = Account {},
  // What came of the latest key.
  pub readonly notices: List<Notice> = [],
  // The squares that she has been near enough to see, were they underground.
  pub readonly explored: Set<Point> = Set(),
  furthest_column: Int = 0,
  // The tools that she has thrown on this try, which may lie anywhere.
  thrown: Set<Subject> = Set(),
}
  // Each goose is the goose of the lane's tale.
  claim every bird in @geese { bird.feature == @lane.form_of(:goose) }

pub fn Walk.new(take lane: Lane, hearts: Size) -> Walk {
  claim if result.lane.is_as_told() { result.keeps_count() }
  claim identical(result.lane, old lane) and result.geese.size == result.lane.nests.size
  claim every at, bird in result.geese { bird.corner == result.lane.nests[at] }
  claim result.hearts == hearts and result.renown == 0 and result.account.stories.is_empty()
  claim result.tools == pocket(result.lane.features)

  geese = lane.nests.map(nest => Goose.new(lane.feature(:goose), nest))
  Walk { tools: lane.pocket_tools(), lane, geese, hearts }
}

pub fn Walk.has_arrived(self) -> Bool { @lane.at(@position).ground is :door }

pub fn Walk.has_fallen(self) -> Bool { @hearts == 0 }

// What will hurt her if she's on that square after her next move. The map marks these squares.
pub fn Walk.threat_at(self, point: Point) -> Subject? {
  if @geese.any(bird => bird.threatens(point)) { :goose } else { @lane.hazard_at(point, @turn) }
}

// Takes a turn. Walking into a wall doesn't use the turn, and nor does a throw that she can't make.
pub fn Walk.act(edit self, action: Action) {
  spec move = (old self).move_for(action)
  claim if move is :step(x, y) {
    (@position.x, @position.y) == (x, y) and @furthest_column == max(old @furthest_column, x)
  } else {
    @position == old @position and @furthest_column == old @furthest_column
  }

  claim @hearts == max(
    old @hearts + (old self).hearts_gained(move) - (old self).hearts_lost(move, @position),
    0,
  )

  claim @renown == old @renown + (old self).renown_gained(move)

  // The hazards keep time by this, so waiting really does let one pass.
  claim @turn == old @turn + Int(move is not :blocked)

  // Whatever those rules say, nothing hurts her without a warning, takes more than three hearts in
  // a turn, or takes her renown.
  claim if @hearts < old @hearts { (old self).threat_at(@position) is not none }
  claim @hearts >= old @hearts - 3 and @renown >= old @renown

  // A tool that has got her past one obstacle is still there for the next, unless she throws it.
  claim move is :throw(_, _) or every tool in old @tools { @tools.has(tool) }
  claim @tools == (old self).tools_after(move)
  claim @has_tools_of(old self)
  claim is_left_by(move, old @lane, @lane)
  claim if (old @lane).has_its_obstacles() { @lane.has_its_obstacles() }
  claim if (old self).has_story_of_all_passed() { @has_story_of_all_passed() }
  claim if (old self).keeps_count() { @keeps_count() }

  // A turn adds to a story's count only one, or the geese that she has just got beyond, and it adds
  // no tool that she lacks.
  claim if (old @lane).is_banded() {
    every story in @account.stories {
      (old @account.stories).has(story)
        or is_earned(
          story,
          old @account.stories,
          @tools,
          count_gained(story.deed, @lane, @position.x),
        )
    }
  }

  // A story that changes says where she now stands.
  claim @says_where(old @account.stories)

  // Each blow wears a goose down, and none ever recovers or is replaced.
  claim if move is :strike(_) {
    pluck_of(@geese) < pluck_of(old @geese)
  } else {
    pluck_of(@geese) == pluck_of(old @geese)
  }

  // A goose that's winded, by its own strike or by a throw, sits the turn out.
  claim move is :blocked or have_rested((old self).geese_after(move), @geese)

  // A throw makes no story, though another goose may peck her as she throws.
  claim if action is :throw { @adds_only(old @account.stories, [:blow]) }
  claim if move is :blocked { @geese == old @geese }

  @notices.clear()
  prove @keeps_count() == (old self).keeps_count()  // This keeps the proof quick.
  takes_turn = match action {
    :go(way) => @push_toward(way)
    :wait => true
    :throw => @throw()
  }

  if not takes_turn { return }
  if @threat_at(@position) is some(source) { @suffer(source) }
  @move_geese()
  @turn += 1
}

fn Walk.move_geese(edit self) {
  claim @geese.size == old @geese.size and pluck_of(@geese) == pluck_of(old @geese)
  claim if (old self).keeps_count() { @keeps_count() }
  claim have_rested(old @geese, @geese)

  for at in 0..@geese.size { @geese[at] = @geese[at].after_turn(@position, @lane, @geese) }
}

// The walk as it would be after that turn, for claims to name.
pub fn Walk.after(self, action: Action) -> Walk {
  var later = copy self
  later.act(action)
  later
}

// Returns false if there's nothing that she can do there.
fn Walk.push_toward(edit self, way: Direction) -> Bool {
  spec move = (old self).move_toward(way)
  claim result == (move is not :blocked) and @is_after_move(old self, move)
  claim @has_tools_of(old self)
  claim if move is :strike(_) { pluck_of(@geese) < pluck_of(old @geese) }

  target = @position.toward(way)
  if @geese.find_where(bird => bird.covers(target)) is some(at) {
    @strike(at)
    return true
  }

  ground = @lane.at(target).ground
  if not ground.admits(@tools) {
    if ground.footing is :needs_tool(subject) {
      @notices.push(:lacks_tool(subject, @is_on_this_side(subject, target)))
    }

    return false
  }

  if ground is :hedge { @cut(target) } else { @enter(target) }
  true
}

// Whether the tool that she lacks is sure to be on her side of the obstacle that has that square.
// It starts to the west, but islets may have taken her to a lake's east shore without it.
fn Walk.is_on_this_side(self, tool: Subject, barred: Point) -> Bool {
  not @thrown.has(tool) and @position.x < @lane.band_at(barred).east - 1
}

// Returns false if she can't.
fn Walk.throw(edit self) -> Bool {
  spec move = (old self).move_for(:throw)
  claim result == (move is not :blocked) and @is_after_move(old self, move)
  claim @has_tools_of(old self)

  planned = throwing.plan(@lane, @geese, @position, @tools) catch refusal {
    @notices.push(:cannot_throw(refusal))
    return false
  }

  tool = @tools.remove(planned.tool_at)
  @thrown.add(tool)
  @lane.set_item(planned.landing, :tool(tool))
  @geese[planned.goose_at].reel()
  @notices.push(:threw(tool))
  true
}

fn Walk.suffer(edit self, source: Subject) {
  claim @adds_only(old @account.stories, [:blow])
  claim if (old self).keeps_count() { @keeps_count() }

  @hearts = max(@hearts - @lane.feature(source).harm(), 0)
  @notices.push(:hurt_by(source))
  if source is :goose { @record_peck() }
}

fn Walk.strike(edit self, at: Size) {
  claim @geese == (old self).geese_after(:strike(at)) and pluck_of(@geese) < pluck_of(old @geese)
  claim if (old self).keeps_count() { @keeps_count() }

  feature = @geese[at].feature
  force = if feature.size > 0 and @tools.has(:goose) { weapon_force } else { 1 }
  @geese[at].pluck -= force
  if @geese[at].pluck > 0 {
    return @notices.push(:struck(@geese[at].pluck.ceil_div(force)))
  }

  @geese.remove(at)
  @renown += feature.worth_in(@lane.features)
  @notices.push(:goose_fled)
  @record(:routed)
}

fn Walk.cut(edit self, target: Point) {
  proved require @lane.cell(target.x, target.y).ground is :hedge
  claim if (old self).keeps_count() { @keeps_count() }

  @record_once(:cut, target)
  @lane.set_ground(target, :stubble)
}

fn Walk.enter(edit self, target: Point) {
  proved require target.x <= @position.x + 1
  claim @is_after_move(old self, :step(target.x, target.y))
  claim @has_tools_of(old self)

  @position = target
  @look_around()
  @record_step(target)
  @pick_up(target)
  if target.x > @furthest_column { @advance_to(target.x) }
}

fn Walk.advance_to(edit self, column: Int) {
  proved require column > @furthest_column and column == @position.x
  claim @furthest_column == column and @renown == old @renown + renown_for_passing(@lane, column)
  claim @adds_only(old @account.stories, [:passing]) and @says_where(old @account.stories)
  claim if (old self).keeps_count() { @keeps_count() }
  claim if column == old @furthest_column + 1
      and has_stories_up_to(old @furthest_column, @lane, old @account.stories) {
    has_stories_up_to(column, @lane, @account.stories)
  }

  proof passing_adds_one(@lane.bands, @furthest_column, column)
  proof if @lane.has_bands_in_order() { outrunning_adds_all(@lane, @furthest_column, column) }
  @furthest_column = column
  passed = @lane.bands.first_where(band => band.east == column) else return
  @record_passing(passed)

  // There's no glory in running from a goose.
  if passed.subject is not :goose { @renown += @lane.feature(passed.subject).worth() }
}

fn Walk.look_around(edit self) {
  for point in lane.points_between(
    @position.x - sight_in_the_dark,
    @position.x + sight_in_the_dark + 1,
  ) {
    if point.distance(@position) <= sight_in_the_dark { @explored.add(point) }
  }
}

fn Walk.pick_up(edit self, square: Point) {
  spec move = Move.step(square.x, square.y)
  claim is_left_by(move, old @lane, @lane) and @tools == (old self).tools_after(move)
  claim @hearts == old @hearts + (old self).hearts_gained(move)
  claim @renown == old @renown + renown_for_prize(old @lane, square.x, square.y)
  claim @adds_only(old @account.stories, [:prize]) and @forgets_nothing(old @account.stories)
  claim @has_tools_of(old self) and @says_where(old @account.stories)
  claim if (old self).keeps_count() { @keeps_count() }

  item = @lane.at(square).item else return
  @lane.set_item(square, none)
  match item {
    :tool(subject) => {
      @tools.push(subject)
      @notices.push(:found_tool(subject))
    }
    :prize(:apple) => {
      @hearts += @lane.feature(:apple).healing()
      @record(:ate)
    }
    :prize(subject) => {
      @renown += @lane.feature(subject).worth_in(@lane.features)
      @record(:pocketed)
    }
  }
}
