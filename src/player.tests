// A player for the tests. She fetches every tool and prize from west to east, and then goes to the
// inn. `play_until` plays a game with her.
import random { Rng }
import ./game { Command, Game }
import ./lane { Direction, Point }
import ./tavern { Evening }
import ./things { Subject }
import ./walk { Walk }

// A careful player keeps off marked squares, and a reckless one ignores them.
pub type Manner = careful | reckless

// How she chooses what to tell. A plan has each evening's things, for size, number and danger.
pub type Talk = at_random | with_answers | planned(List<[Subject; 3]>)

pub fn trip_of(state: Game) -> Walk {
  :walking(trip) = state.phase else panic("she's on a walk")
  trip
}

// Where the story of that thing is in the inn's list.
pub fn choice_for(evening: Evening, subject: Subject) -> Size {
  evening.happened.find_where(story => story.subject() == subject)
    else panic("she has a story about it")
}

// The first step of a shortest way to a goal that crosses no shunned square, if there is one.
pub fn heading_for(
  trip: Walk,
  is_goal: fn(Point) -> Bool,
  is_shunned: fn(Point) -> Bool,
) -> Direction? {
  var seen = Set.of([trip.position]), pending = Deque<(Point, Direction)>()
  for way in Direction.all { pending.push_back((trip.position.toward(way), way)) }
  while pending.pop_front() is some((point, first_step)) {
    ground = trip.lane.at(point).ground
    if seen.has(point) or not ground.admits(trip.tools) { continue }
    if is_goal(point) { return first_step }
    if ground is :door or is_shunned(point) { continue }
    seen.add(point)
    for way in Direction.all { pending.push_back((point.toward(way), first_step)) }
  }

  none
}

// The way to the nearest item, or to the door if there's none left.
pub fn heading(trip: Walk) -> Direction {
  has_items = trip.lane.columns.any(column => column.any(cell => cell.item is not none))
  way = heading_for(
    trip,
    point => {
      cell = trip.lane.at(point)
      if has_items { cell.item is not none } else { cell.ground is :door }
    },
    _ => false,
  )

  way else panic("she's stuck")
}

fn is_safe(trip: Walk, way: Direction) -> Bool {
  target = trip.position.toward(way)
  ground = trip.lane.at(target).ground
  stays_put = ground is :hedge or trip.geese.any(bird => bird.covers(target))
  ground.admits(trip.tools)
    and trip.threat_at(if stays_put { trip.position } else { target }) is none
}

fn next_move(trip: Walk, manner: Manner) -> Command {
  wanted = heading(trip)
  if manner is :reckless { :go(wanted) } else { careful_move(trip, wanted) }
}

pub fn careful_move(trip: Walk, wanted: Direction) -> Command {
  if is_safe(trip, wanted) { return :go(wanted) }
  if trip.threat_at(trip.position) is none { return :wait }
  :go(Direction.all.first_where(way => is_safe(trip, way)) else wanted)
}

pub fn next_command(
  state: Game,
  edit rng: Rng,
  manner: Manner = :careful,
  talk: Talk = :at_random,
) -> Command {
  match state.phase {
    // Even a careful player slips now and then, which also ends any dance that goes round in
    // circles.
    :walking(trip) if not trip.has_fallen() =>
      next_move(trip, if rng.chance(0.05) { :reckless } else { manner })
    :telling(evening) => match talk {
      :with_answers => angle_for_landlady(state, evening, edit rng)
      _ if evening.next_listener() is none => :carry_on
      :at_random => :tell(rng.below(evening.happened.size))
      :planned(plan) => :tell(choice_for(evening, plan[state.tale.rounds][evening.told.size]))
    }
    else => :carry_on
  }
}

// She tells a place to Hob and then all else that she can, and answers whenever the landlady asks.
fn angle_for_landlady(state: Game, evening: Evening, edit rng: Rng) -> Command {
  choices = rng.sample(List.filled_by(evening.happened.size, at => at), evening.happened.size)
  if evening.next_listener() is some(listener) {
    untold = choices.filter(at => evening.telling_about(evening.happened[at].subject()) is none)
    wanted = untold.first_where(at => evening.happened[at].subject().is_place == (listener is :hob))
    return :tell(wanted else untold[0])
  }

  asked =
    choices.first_where(at => evening.is_asked_about(evening.happened[at], state.tale.features()))
  if evening.answer is none and asked is some(choice) { :answer(choice) } else { :carry_on }
}

// Plays on from that game. `is_done` sees every state, the first and last too, so it can also check
// them.
pub fn play_until(
  take state: Game,
  is_done: fn(Game) -> Bool,
  manner: Manner = :careful,
  talk: Talk = :at_random,
) -> Game {
  var rng = random.new(state.seed)
  for _ in 0..200_000 {
    if is_done(state) { return state }
    state.obey(next_command(state, edit rng, manner, talk))
  }

  panic("the game never got that far")
}

pub fn is_at_inn(state: Game) -> Bool { state.phase is :telling(_) }

pub fn is_over(state: Game) -> Bool { state.phase is :legend }

// The keys that play a whole game, and how it ends.
pub fn keys_for_game(seed: u32) -> (Text, Game) {
  var state = Game.new(seed), rng = random.new(seed), keys = ""
  while state.phase is not :legend {
    command = next_command(state, edit rng)
    state.obey(command)
    keys.add(match command {
      :go(:north) => "k"
      :go(:south) => "j"
      :go(:west) => "h"
      :go(:east) => "l"
      :wait => " "
      :throw => "t"
      :tell(choice) | :answer(choice) => "{choice + 1}"
      :take_back => "\x7f"
      :carry_on => "\r"
    })
  }

  (keys, state)
}
