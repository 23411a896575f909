import ./player { Manner, play_until }
import ./samples
import ./words

fn Feature.growth(self) -> Size { @size + @number + @danger }

test "a game reaches its legend, and every link is an event of the walk before it" {
  var walks = List<List<Event>>()
  ended = play_until(each(u32(1), 2, 3), each(Manner.all), state => {
    if state.phase is :telling(evening) and walks.size == state.tale.rounds {
      walks.push(evening.happened)
    }

    if state.phase is :walking(trip) and not state.is_stroll() {
      expect trip.lane.features == state.tale.features()
    }

    state.phase is :legend
  })

  expect walks.size == 5
  expect ended.tale.threads.map(thread => thread.fact) == walks[0]
  expect ended.tale.features().sum(feature => feature.growth()) == 15
  for thread in ended.tale.threads {
    for link in thread.links { expect walks[link.round - 1].has(link.event) }
  }
}

test "however she wanders, the stroll gives her more than three things to tell" (
  seed: u32,
  detour: List<Direction>,
) {
  var rng = random.new(seed)
  var trip = Walk.new(layout.build(Subject.all.map(subject => Feature { subject }), edit rng), 1000)
  for way in detour {
    if not trip.has_arrived() { trip.act(:go(way)) }
  }

  while not trip.has_arrived() { trip.act(:go(player.heading(trip))) }

  subjects = Set.of(trip.happened.map(event => event.subject()))
  expect subjects.count(subject => subject.is_obstacle) == 4
}

test "she can't leave the inn until all three have heard something" {
  var state = play_until(1, :careful, now => now.phase is :telling(_))
  for command in [Command.tell(0), :tell(1), :tell(1), :go(:east), :carry_on] {
    state.obey(command)
  }

  expect state.phase is :telling(_)
  state.obey(:tell(2))
  state.obey(:carry_on)
  expect state.phase is :setting_out and state.tale.rounds == 1
}

test "after a fall she starts the same lane again, with one more heart and half the renown" {
  // She stands still and lets the goose peck her.
  var state = play_until(1, :reckless, now => {
    now.phase is :walking(trip) and trip.threat_at(trip.position) == :goose
  })

  for _ in 0..40 { state.obey(:wait) }
  :walking(fallen) = copy state.phase else panic("she's on a walk")
  expect fallen.has_fallen() and fallen.renown > 0
  state.obey(:go(:west))
  expect state.phase == :walking(fallen)

  state.obey(:carry_on)
  :walking(again) = state.phase else panic("she's on a walk")
  expect again.hearts == 6 and again.position == lane.gate and again.happened.is_empty()
  expect again.lane.bands == fallen.lane.bands
  expect state.renown_with(fallen) == state.renown + fallen.renown / 2
}

test "the fact beside the legend is word for word her account of the stroll" (
  seed: u32,
  manner: Manner,
) {
  story = play_until(seed, manner, state => state.phase is :telling(_)).tale
  for thread in story.threads {
    expect words.fact(thread) == words.account(thread.fact, Feature { subject: thread.subject() })
  }
}

test "the facts are still her own account if she has thrown her tools away" {
  var state = Game.new(10)
  state.obey(:carry_on)
  for command in List.filled(7, Command.go(:east)) + [:throw, :throw, :throw, :go(:north)] {
    state.obey(command)
  }

  while state.phase is :walking(trip) {
    way = player.heading_for(
      trip,
      point => trip.lane.at(point).ground is :door,
      point => trip.lane.at(point).item is not none,
    )
    state.obey(:go(way else panic("the stroll needs no tool")))
  }

  expect words.fact(state.tale.thread(:hedge)) == "She squeezed through a hedge."
  for thread in state.tale.threads {
    expect words.fact(thread) == words.account(thread.fact, Feature { subject: thread.subject() })
  }
}

test "each seed lays out its own lanes, and the same ones each time" {
  story = samples.tale_after([[0, 1, 2]])
  expect lane_for(story, 7) == lane_for(story, 7) and lane_for(story, 7) != lane_for(story, 8)
}

test "a player who ignores every warning gets through the tallest tales in the end" {
  subjects = each(
    [Subject.goose, :hedge, :molehill],
    [:molehill, :goose, :hedge],
    [:hedge, :molehill, :goose],
  )
  var state = Game.new(1), rng = random.new(1), most_falls = 0
  while state.phase is not :legend {
    var command = player.next_command(state, :reckless, edit rng)
    if state.phase is :telling(evening) and subjects.get(evening.told.size) is some(subject) {
      choice = evening.happened.find_where(event => event.subject() == subject)
      command = :tell(choice else panic("she has a story about every obstacle"))
    }

    state.obey(command)
    most_falls = max(most_falls, state.falls)
  }

  expect subjects.all(subject => state.tale.thread(subject).feature().growth() == 5)
  expect most_falls > 0
}

// A number that depends on every square, hazard and goose of the lane.
fn fingerprint(place: Lane) -> u32 {
  var hash: u32 = 0
  for point in place.points() {
    text = "{place.at(point)} {[place.hazards.get(point)]} {place.nests.has(point)}"
    for byte in text.bytes { hash = hash *% 31 +% u32(byte) }
  }

  hash
}

// These numbers are from before there was a landlady.
test "a game with no answer has the lanes and the renown that it always had" {
  endings = [u32(1), 7, 14, 17].map(seed => {
    var lanes: u32 = 0
    ended = play_until(seed, :careful, state => {
      if state.phase is :setting_out { lanes = lanes +% fingerprint(lane_for(state.tale, seed)) }
      state.phase is :legend
    })

    (lanes, ended.renown)
  })

  expect endings == [(2762618831, 153), (3933353893, 207), (3194204306, 138), (3690294435, 138)]
}
