// One trip along a lane, a turn at a time, and the record of what happened on it.
part walk_rules, account_rules

import ./goose { Goose }
import ./lane { Band, Cell, Direction, Lane, Point, pocket }
import ./things { Deed, Story, Feature, Subject, is_about }
import ./throwing { Refusal }

// The pluck that a goose loses to a blow from the weapon that grew with it. Any other blow takes
// one.
const weapon_force = 3

// How far she can see underground.
const sight_in_the_dark = 4

pub type Action = go(Direction) | wait | throw

// Something for the player to be told.
pub type Notice =
  | did(Deed)
  | found_tool(Subject)
  | lacks_tool(Subject, is_on_this_side: Bool)
  | hurt_by(Subject)
  | struck(blows_left: Int)
  | goose_fled
  | threw(Subject)
  | cannot_throw(Refusal)

pub type Walk {
  pub readonly lane: Lane,
  pub readonly geese: List<Goose>,
  pub readonly position: Point = lane.gate,
  pub readonly hearts: Size,
  pub readonly tools: List<Subject>,
  pub readonly renown: Size = 0,
  pub readonly turn: Size = 0,
  // The best story that she has about each thing, in the order that she met them.
  pub readonly happened: List<Story> = [],
  // What came of the latest key.
  pub readonly notices: List<Notice> = [],
  // The squares that she has been near enough to see, were they underground.
  pub readonly explored: Set<Point> = Set(),
  furthest_column: Int = 0,
  // She meets a lake or a hill when she steps into it, before she has any story about it.
  met: List<Subject> = [],
  // The tools that she has thrown on this try, which may lie anywhere.
  thrown: Set<Subject> = Set(),
  // What she has done to which obstacle, so that doing it again doesn't count.
  done: Set<(Deed, Band)> = Set(),
}
  claim @happened.all_distinct(story => story.deed.subject)
  claim every story in @happened { story.count >= 1 }

  // Each goose is the goose of the lane's tale.
  claim every bird in @geese { bird.feature == @lane.form_of(:goose) }

pub fn Walk.new(take lane: Lane, hearts: Size) -> Walk {
  claim if result.lane.is_as_told() { result.keeps_count() }
  claim identical(result.lane, old lane) and result.geese.size == result.lane.nests.size
  claim every at, bird in result.geese { bird.corner == result.lane.nests[at] }
  claim result.hearts == hearts and result.renown == 0 and result.happened.is_empty()
  claim result.tools == pocket(result.lane.features)

  geese = lane.nests.map(nest => Goose.new(lane.feature(:goose), nest))
  Walk { tools: lane.pocket_tools(), lane, geese, hearts }
}

pub fn Walk.has_arrived(self) -> Bool { @lane.at(@position).ground is :door }

pub fn Walk.has_fallen(self) -> Bool { @hearts == 0 }

// What will hurt her if she's on that square after her next move. The map marks these squares.
pub fn Walk.threat_at(self, point: Point) -> Subject? {
  if @geese.any(bird => bird.threatens(point)) { :goose } else { @lane.hazard_at(point, @turn) }
}

// Takes a turn. Walking into a wall doesn't use the turn, and nor does a throw that she can't make.
pub fn Walk.act(edit self, action: Action) {
  spec move = (old self).move_for(action)
  claim if move is :step(x, y) {
    (@position.x, @position.y) == (x, y) and @furthest_column == max(old @furthest_column, x)
  } else {
    @position == old @position and @furthest_column == old @furthest_column
  }

  claim @hearts == max(
    old @hearts + (old self).hearts_gained(move) - (old self).hearts_lost(move, @position),
    0,
  )

  claim @renown == old @renown + (old self).renown_gained(move)

  // The hazards keep time by this, so waiting really does let one pass.
  claim @turn == old @turn + Int(move is not :blocked)

  // Whatever those rules say, nothing hurts her without a warning, takes more than three hearts in
  // a turn, or takes her renown.
  claim if @hearts < old @hearts { (old self).threat_at(@position) is not none }
  claim @hearts >= old @hearts - 3 and @renown >= old @renown

  // A tool that has got her past one obstacle is still there for the next, unless she throws it.
  claim move is :throw(_, _) or every tool in old @tools { @tools.has(tool) }
  claim @tools == (old self).tools_after(move)
  claim @has_tools_of(old self)
  claim is_left_by(move, old @lane, @lane)
  claim if (old @lane).has_its_obstacles() { @lane.has_its_obstacles() }
  claim if (old self).has_story_of_all_passed() { @has_story_of_all_passed() }
  claim if (old self).keeps_count() { @keeps_count() }

  // A turn adds to a story's count only one, or the geese that she has just got beyond, and it adds
  // no tool that she lacks.
  claim if (old @lane).is_banded() {
    every story in @happened {
      (old @happened).has(story)
        or is_earned(story, old @happened, @tools, count_gained(story.deed, @lane, @position.x))
    }
  }

  // A story that changes says where she now stands.
  claim @says_where(old @happened)

  // Each blow wears a goose down, and none ever recovers or is replaced.
  claim if move is :strike(_) {
    pluck_of(@geese) < pluck_of(old @geese)
  } else {
    pluck_of(@geese) == pluck_of(old @geese)
  }

  // A goose that's winded, by its own strike or by a throw, sits the turn out.
  claim move is :blocked or have_rested((old self).geese_after(move), @geese)

  // A throw makes no story, though another goose may peck her as she throws.
  claim if action is :throw { @adds_only(old @happened, [:blow]) }
  claim if move is :blocked { @geese == old @geese }

  @notices.clear()
  prove @keeps_count() == (old self).keeps_count()  // This keeps the proof quick.
  takes_turn = match action {
    :go(way) => @push_toward(way)
    :wait => true
    :throw => @throw()
  }

  if not takes_turn { return }
  if @threat_at(@position) is some(source) { @suffer(source) }
  @move_geese()
  @turn += 1
}

fn Walk.move_geese(edit self) {
  claim @geese.size == old @geese.size and pluck_of(@geese) == pluck_of(old @geese)
  claim if (old self).keeps_count() { @keeps_count() }
  claim have_rested(old @geese, @geese)

  for at in 0..@geese.size { @geese[at] = @geese[at].after_turn(@position, @lane, @geese) }
}

// The walk as it would be after that turn, for claims to name.
pub fn Walk.after(self, action: Action) -> Walk {
  var later = copy self
  later.act(action)
  later
}

// Returns false if there's nothing that she can do there.
fn Walk.push_toward(edit self, way: Direction) -> Bool {
  spec move = (old self).move_toward(way)
  claim result == (move is not :blocked) and @is_after_move(old self, move)
  claim @has_tools_of(old self)
  claim if move is :strike(_) { pluck_of(@geese) < pluck_of(old @geese) }

  target = @position.toward(way)
  if @geese.find_where(bird => bird.covers(target)) is some(at) {
    @strike(at)
    return true
  }

  ground = @lane.at(target).ground
  if not ground.admits(@tools) {
    if ground.footing is :needs_tool(subject) {
      @notices.push(:lacks_tool(subject, @is_on_this_side(subject, target)))
    }

    return false
  }

  if ground is :hedge { @cut(target) } else { @enter(target) }
  true
}

// Whether the tool that she lacks is sure to be on her side of the obstacle that has that square.
// It starts to the west, but islets may have taken her to a lake's east shore without it.
fn Walk.is_on_this_side(self, tool: Subject, barred: Point) -> Bool {
  not @thrown.has(tool) and @position.x < @lane.band_at(barred).east - 1
}

// Returns false if she can't.
fn Walk.throw(edit self) -> Bool {
  spec move = (old self).move_for(:throw)
  claim result == (move is not :blocked) and @is_after_move(old self, move)
  claim @has_tools_of(old self)

  planned = throwing.plan(@lane, @geese, @position, @tools) catch refusal {
    @notices.push(:cannot_throw(refusal))
    return false
  }

  tool = @tools.remove(planned.tool_at)
  @thrown.add(tool)
  @lane.set_item(planned.landing, :tool(tool))
  @geese[planned.goose_at].reel()
  @notices.push(:threw(tool))
  true
}

fn Walk.suffer(edit self, source: Subject) {
  claim @adds_only(old @happened, [:blow])
  claim if (old self).keeps_count() { @keeps_count() }

  @hearts = max(@hearts - @lane.feature(source).harm(), 0)
  @notices.push(:hurt_by(source))

  // She can't tell one beak from another, so she only ever counts the first.
  if source is :goose and not @happened.any(story => story.deed is :pecked) { @record(:pecked) }
}

fn Walk.strike(edit self, at: Size) {
  claim @geese == (old self).geese_after(:strike(at)) and pluck_of(@geese) < pluck_of(old @geese)
  claim if (old self).keeps_count() { @keeps_count() }

  feature = @geese[at].feature
  force = if feature.size > 0 and @tools.has(:goose) { weapon_force } else { 1 }
  @geese[at].pluck -= force
  if @geese[at].pluck > 0 {
    return @notices.push(:struck(@geese[at].pluck.ceil_div(force)))
  }

  @geese.remove(at)
  @renown += feature.worth_in(@lane.features)
  @notices.push(:goose_fled)
  @record(:routed)
}

fn Walk.cut(edit self, target: Point) {
  proved require @lane.cell(target.x, target.y).ground is :hedge
  claim if (old self).keeps_count() { @keeps_count() }

  @record_once(:cut, target)
  @lane.set_ground(target, :stubble)
}

fn Walk.enter(edit self, target: Point) {
  proved require target.x <= @position.x + 1
  claim @is_after_move(old self, :step(target.x, target.y))
  claim @has_tools_of(old self)

  @position = target
  @look_around()
  @tread(target)
  @pick_up(target)
  if target.x > @furthest_column { @advance_to(target.x) }
}

fn Walk.tread(edit self, square: Point) {
  claim if @lane.is_banded() { @adds_only(old @happened, [:touch]) }
  claim @forgets_nothing(old @happened)
  claim every story in @happened { (old @happened).has(story) or story.deed.subject.is_place }
  claim if (old self).keeps_count() { @keeps_count() }

  ground = @lane.at(square).ground
  if ground is :shallows | :deeps { @met.push_unique(:puddle) }
  if ground is :tunnel { @met.push_unique(:molehill) }
  if ground is :shallows and @lane.feature(:puddle).size == 0 { @record_once(:crossed, square) }
  if ground is :mound { @record_once(:delved, square) }
}

fn Walk.advance_to(edit self, column: Int) {
  proved require column > @furthest_column and column == @position.x
  claim @furthest_column == column and @renown == old @renown + renown_for_passing(@lane, column)
  claim @adds_only(old @happened, [:passing]) and @says_where(old @happened)
  claim if (old self).keeps_count() { @keeps_count() }
  claim if column == old @furthest_column + 1
      and has_stories_up_to(old @furthest_column, @lane, old @happened) {
    has_stories_up_to(column, @lane, @happened)
  }

  proof passing_adds_one(@lane.bands, @furthest_column, column)
  proof if @lane.has_bands_in_order() { outrunning_adds_all(@lane, @furthest_column, column) }
  @furthest_column = column
  passed = @lane.bands.first_where(band => band.east == column) else return
  @pass(passed.subject)

  // She has outrun all the geese that started there.
  geese = @lane.nests.count(nest => passed.contains(nest))
  prove geese == count_gained(:dodged, @lane, column)
  prove if (old self).keeps_count() {
    @keeps_count() and count_told(@happened, :dodged) + geese <= @count_shown(:dodged)
  }

  if geese > 0 { @record(:dodged, geese) }
}

fn Walk.look_around(edit self) {
  for point in lane.points_between(
    @position.x - sight_in_the_dark,
    @position.x + sight_in_the_dark + 1,
  ) {
    if point.distance(@position) <= sight_in_the_dark { @explored.add(point) }
  }
}

fn Walk.pick_up(edit self, square: Point) {
  spec move = Move.step(square.x, square.y)
  claim is_left_by(move, old @lane, @lane) and @tools == (old self).tools_after(move)
  claim @hearts == old @hearts + (old self).hearts_gained(move)
  claim @renown == old @renown + renown_for_prize(old @lane, square.x, square.y)
  claim @adds_only(old @happened, [:prize]) and @forgets_nothing(old @happened)
  claim @has_tools_of(old self) and @says_where(old @happened)
  claim if (old self).keeps_count() { @keeps_count() }

  item = @lane.at(square).item else return
  @lane.set_item(square, none)
  match item {
    :tool(subject) => {
      @tools.push(subject)
      @notices.push(:found_tool(subject))
    }
    :prize(:apple) => {
      @hearts += @lane.feature(:apple).healing()
      @record(:ate)
    }
    :prize(subject) => {
      @renown += @lane.feature(subject).worth_in(@lane.features)
      @record(:pocketed)
    }
  }
}

// Just getting by makes a story, so any walk to the inn gives her one for each obstacle. There's no
// way round a lake or a hill, and she hasn't crossed it or gone under it until she's past.
table deed_of_passing(subject: Subject, is_enlarged: Bool) -> Deed? {
  :puddle                    | false => :skirted
  :puddle                    | true  => :crossed
  :hedge                     | _     => :squeezed
  :molehill                  | false => :passed
  :molehill                  | true  => :delved
  :goose or :penny or :apple | _     => none
}

fn Walk.pass(edit self, subject: Subject) {
  claim @adds_only(old @happened, [:passing]) and @says_where(old @happened)
  claim every story in @happened { story.deed is not :dodged or (old @happened).has(story) }
  claim every deed: Deed {
    is_passing =
      deed.subject == subject and deed is not :dodged and occasion_of(deed, @lane) is :passing
    count_told(@happened, deed) <= count_told(old @happened, deed) + Int(is_passing)
  }

  feature = @lane.feature(subject)
  if deed_of_passing(subject, feature.size > 0) is some(deed) { @record(deed) }

  // There's no glory in running from a goose.
  if subject is not :goose { @renown += feature.worth() }
}

// For a deed that she can repeat, on the obstacle that has that square.
fn Walk.record_once(edit self, deed: Deed, square: Point) {
  claim if (old self).keeps_count() and is_repeatable(deed, old @lane, square.x) { @keeps_count() }

  band = @lane.band_at(square)
  if @done.add((deed, band)) { @record(deed) }
  proof if band.subject == deed.subject {
    touching_adds_one(@lane.bands, old @done, @done, (deed, band))
  }
}

// She has done that deed to so many that she hadn't done it to before.
fn Walk.record(edit self, deed: Deed, count: Size = 1) {
  proved require count > 0
  claim every story in @happened {
    (old @happened).has(story)
      or (story.deed == deed and is_earned(story, old @happened, @tools, count))
  }

  claim @says_where(old @happened)
  claim every told: Deed {
    count_told(@happened, told)
      <= count_told(old @happened, told) + if told == deed { count } else { 0 }
  }

  claim every subject: Subject {
    is_about(@happened, subject) == (subject == deed.subject or is_about(old @happened, subject))
  }

  lacked_tool = deed.subject.has_tool and not @tools.has(deed.subject)
  story = Story { deed, step: @turn + 1, count, lacked_tool, near: @whereabouts(deed) }
  if @happened.find_where(told => told.subject() == deed.subject) is some(at) {
    earlier = @happened[at]
    if earlier.deed == deed {
      @happened[at] = Story {
        ..story,
        count: earlier.count + count,
        lacked_tool: earlier.lacked_tool or lacked_tool,
      }

      return
    }

    if earlier.deed.drama > deed.drama { return }
    @happened[at] = story
  } else {
    @met.push_unique(deed.subject)
    @happened.push(story)
    @happened.sort_by(told => @met.find(told.subject()) else panic("she has met it"))
  }

  @notices.push(:did(deed))
}

// The place that a story of that deed would name, if she did it where she stands.
fn Walk.whereabouts(self, deed: Deed) -> Feature? {
  claim is_where(deed, result, @lane, @position)

  if deed is not :pecked | :routed | :pocketed | :ate { return none }
  @lane.feature(try @lane.place_near(@position))
}
