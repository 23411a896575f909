// A whole game: the stroll, then five rounds of telling a tale and walking it, and then the legend.
import random
import ./lane { Direction, Lane }
import ./layout
import ./route
import ./tale { Tale }
import ./tavern { Evening }
import ./things { Feature, Story, Subject, round_count }
import ./walk { Action, Walk }

const starting_hearts = 5

pub type Phase = setting_out | walking(Walk) | telling(Evening) | legend

pub type Command = go(Direction) | wait | throw | tell(Int) | answer(Int) | take_back | carry_on

pub type Game {
  pub readonly seed: u32,
  pub readonly phase: Phase = :setting_out,
  // This has no threads until the stroll is over.
  pub readonly tale: Tale,
  pub readonly renown: Size = 0,
  // How often she has fallen in this round.
  pub readonly falls: Size = 0,
}
  claim if @phase is :legend { @tale.rounds == 5 }
  claim if @phase is :telling(_) { @tale.rounds < 5 }
  claim if @phase is :walking(trip) {
    has_features_of(trip.lane, @tale) and trip.lane.has_its_obstacles()
  }

  // No story counts more than she did, or more than there are.
  claim if @phase is :walking(trip) { trip.keeps_count() and trip.has_fitting_stories() }
  claim if @phase is :telling(evening) { @tale.allows(evening.happened) }

  // The landlady gets an answer only to what she asked.
  claim if @phase is :telling(evening) { @tale.allows_answer(evening) }

  // Every tale has all four obstacles, so she's never stuck at the inn with too little to tell.
  claim if @phase is :walking(trip) { trip.has_story_of_all_passed() }
  claim if @tale.rounds > 0 or @phase is :telling(_) {
    has_every_obstacle(@tale.threads.map(thread => thread.fact))
  }
  claim if @phase is :telling(evening) { has_every_obstacle(evening.happened) }

spec fn has_every_obstacle(stories: [Story]) -> Bool {
  every subject: Subject { not subject.is_obstacle or things.is_about(stories, subject) }
}

// The stroll has the plain truth of every thing. A later lane has just what the chains have made.
spec fn has_features_of(lane: Lane, tale: Tale) -> Bool {
  lane.features
    == if tale.rounds == 0 {
      Subject.all.map(subject => Feature { subject })
    } else {
      tale.threads.map(thread => thread.feature())
    }
}

pub fn Game.new(seed: u32) -> Game { Game { seed, tale: Tale.new([]) } }

// Whether the walk that she's on, or is about to make, is the true one.
pub fn Game.is_stroll(self) -> Bool { @tale.rounds == 0 }

spec fn Game.is_past_stroll(self) -> Bool { @tale.rounds > 0 or @phase is :telling(_) }

spec fn Game.is_ready_to_set_out(self) -> Bool {
  @phase is :setting_out or (@phase is :walking(trip) and trip.hearts == 0)
}

// She has just come in from that walk. The inn offers its record, which is also the facts if it was
// the stroll, and she has gained its renown divided by her tries.
spec fn Game.is_end_of(self, trip: Walk, before: Game) -> Bool {
  is_offered = @phase is :telling(evening)
    and evening.happened == trip.account.stories
    and evening.told.is_empty()

  (if before.tale.rounds == 5 { @phase is :legend } else { is_offered })
    and (before.tale.rounds > 0 or @tale.threads.map(thread => thread.fact) == trip.account.stories)
    and @renown == before.renown + trip.renown / (before.falls + 1)
    and @falls == 0
}

spec fn action_for(command: Command) -> Action? {
  match command {
    :go(direction) => :go(direction)
    :wait => :wait
    :throw => :throw
    :tell(_) | :answer(_) | :take_back | :carry_on => none
  }
}

// A command that makes no sense in this phase does nothing.
pub fn Game.obey(edit self, command: Command) {
  // Once the stroll is over, no fact is added, lost or changed.
  claim if (old self).is_past_stroll() {
    @is_past_stroll()
      and @tale.threads.size == old @tale.threads.size
      and every at, thread in @tale.threads { thread.fact == (old @tale.threads)[at].fact }
  }

  // A round begins when she leaves the inn with three things told, and its links bear its number.
  // Nothing else changes the tale, once the stroll has given it its facts.
  claim if old @phase is :telling(evening) and evening.told.size == 3 and command is :carry_on {
    @phase is :setting_out and @tale.is_retelling(old @tale, evening)
  } else if (old self).is_past_stroll() {
    @tale == old @tale
  } else {
    @tale.rounds == 0
  }

  // A move is one turn of her walk, and is the only thing that gets her to the inn or gives renown.
  claim if old @phase is :walking(trip)
      and not trip.has_fallen()
      and action_for(command) is some(action) {
    walked = trip.after(action)
    if walked.has_arrived() and not walked.has_fallen() {
      @is_end_of(walked, old self)
    } else {
      identical(@phase, :walking(walked)) and @renown == old @renown and @falls == old @falls
    }
  } else {
    @renown == old @renown
      and if @phase is :telling(evening) {
        old @phase is :telling(earlier) and evening.happened == earlier.happened
      }
  }

  // Enter starts a walk on this round's lane, with five hearts and one more for each fall.
  claim if command is :carry_on and (old self).is_ready_to_set_out() {
    @falls == old @falls + Int(old @phase is :walking(_))
      and @phase is :walking(trip)
      and identical(trip, Walk.new(lane_for(@tale, @seed), 5 + @falls))
      and route.is_passable(trip.lane)
      and trip.lane.has_staggered_hazards()
      and trip.lane.is_as_told()
  } else if not (old @phase is :walking(trip)
      and trip.hearts > 0
      and action_for(command) is not none) {
    @falls == old @falls and (old @phase is :telling(_) or identical(@phase, old @phase))
  }

  // Only the player answers the landlady.
  claim if @phase is :telling(evening) and evening.answer is some(story) {
    old @phase is :telling(earlier)
      and (earlier.answer == story
        or (command is :answer(choice) and earlier.happened.get(choice) == story))
  }

  claim @seed == old @seed

  match command {
    :go(direction) => @take_turn(:go(direction))
    :wait => @take_turn(:wait)
    :throw => @take_turn(:throw)
    :tell(choice) => if edit @phase is :telling(evening) { evening.tell(choice) }
    :answer(choice) => if edit @phase is :telling(evening) {
      evening.answer_with(choice, @tale.features())
    }
    :take_back => if edit @phase is :telling(evening) { evening.take_back() }
    :carry_on => @carry_on()
  }
}

fn Game.carry_on(edit self) {
  match @phase {
    :setting_out => @set_out()
    :walking(trip) if trip.has_fallen() => {
      @falls += 1
      @set_out()
    }
    :telling(evening) if evening.next_listener() is none => {
      @tale.retell(evening)
      @phase = :setting_out
    }
    else => {}
  }
}

// After a fall she gets the same lane and one more heart, so that any tale can be survived in time.
fn Game.set_out(edit self) {
  @phase = :walking(Walk.new(lane_for(@tale, @seed), starting_hearts + @falls))
}

fn lane_for(tale: Tale, seed: u32) -> Lane {
  proved require tale.rounds == 0 or has_every_obstacle(tale.threads.map(thread => thread.fact))
  claim has_features_of(result, tale) and route.is_passable(result)
  claim result.is_as_told() and result.has_staggered_hazards()

  features = if tale.rounds == 0 {
    Subject.all.map(subject => Feature { subject })
  } else {
    tale.features()
  }

  var rng = random.stream(seed, tale.rounds)
  layout.build(features, edit rng)
}

// Her renown if that walk were to end now. It's divided by the number of tries that it took.
pub fn Game.renown_with(self, trip: Walk) -> Size { @renown + trip.renown / (1 + @falls) }

fn Game.take_turn(edit self, action: Action) {
  if edit @phase is :walking(trip) and not trip.has_fallen() { trip.act(action) }
  if @phase is :walking(ended) and ended.has_arrived() and not ended.has_fallen() { @arrive(ended) }
}

fn Game.arrive(edit self, trip: Walk) {
  proved require identical(@phase, :walking(trip)) and trip.has_arrived()

  prove every band in trip.lane.bands { band.east <= trip.position.x }
  prove trip.lane.nests.size > 0 and trip.lane.bands.any(band => band.contains(trip.lane.nests[0]))
  prove things.is_about(trip.account.stories, :goose)
  prove every place: Subject {
    if place.is_place { trip.lane.form_of(place).home is none }
  }

  prove has_every_obstacle(trip.account.stories)
  @renown = @renown_with(trip)
  @falls = 0
  if @is_stroll() { @tale = Tale.new(trip.account.stories) }
  proof stories_fit_the_tale(@tale, trip)
  @phase = if @tale.rounds == round_count {
    :legend
  } else {
    :telling(Evening.new(trip.account.stories))
  }
}

proof fn stories_fit_the_tale(tale: Tale, trip: Walk) {
  require trip.has_fitting_stories(), has_features_of(trip.lane, tale)
  require tale.rounds > 0 or tale.threads.map(thread => thread.fact) == trip.account.stories
  claim tale.allows(trip.account.stories)
}
