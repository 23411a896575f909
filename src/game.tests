import ./player { Manner, is_at_inn, is_over, play_until, trip_of }
import ./samples
import ./words

fn Feature.growth(self) -> Size { @size + @number + @danger }

test "a game reaches its legend, and every link is a story of the walk before it" {
  var walks = List<List<Story>>()
  ended = play_until(Game.new(each(u32(1), 2, 3)), manner: each(Manner.all), is_done: state => {
    if state.phase is :telling(evening) and walks.size == state.tale.rounds {
      walks.push(evening.happened)
    }

    if state.phase is :walking(trip) and not state.is_stroll() {
      expect trip.lane.features == state.tale.features()
    }

    is_over(state)
  })

  expect walks.size == 5
  expect ended.tale.threads.map(thread => thread.fact) == walks[0]
  expect ended.tale.features().sum(feature => feature.growth()) == 15
  for thread in ended.tale.threads {
    for link in thread.links { expect walks[link.round - 1].has(link.story) }
  }
}

test "however she wanders, the stroll gives her more than three things to tell" (
  seed: u32,
  detour: List<Direction>,
) {
  var trip = Walk.new(samples.lane_of(Subject.all.map(subject => Feature { subject }), seed), 1000)
  for way in detour {
    if not trip.has_arrived() { trip.act(:go(way)) }
  }

  while not trip.has_arrived() { trip.act(:go(player.heading(trip))) }

  subjects = Set.of(trip.account.stories.map(story => story.subject()))
  expect subjects.count(subject => subject.is_obstacle) == 4
}

test "she can't leave the inn until all three have heard something" {
  var state = play_until(Game.new(1), is_at_inn)
  for command in [Command.tell(0), :tell(1), :tell(1), :go(:east), :carry_on] {
    state.obey(command)
  }

  expect state.phase is :telling(_)
  state.obey(:tell(2))
  state.obey(:carry_on)
  expect state.phase is :setting_out and state.tale.rounds == 1
}

test "after a fall she starts the same lane again, with one more heart and half the renown" {
  // She stands still and lets the goose peck her.
  var state = play_until(Game.new(1), manner: :reckless, is_done: now => {
    now.phase is :walking(trip) and trip.threat_at(trip.position) == :goose
  })

  for _ in 0..40 { state.obey(:wait) }
  fallen = trip_of(state)
  expect fallen.has_fallen() and fallen.renown > 0
  state.obey(:go(:west))
  expect state.phase == :walking(fallen)

  state.obey(:carry_on)
  again = trip_of(state)
  expect again.hearts == 6 and again.position == lane.gate and again.account.stories.is_empty()
  expect again.lane.bands == fallen.lane.bands
  expect state.renown_with(fallen) == state.renown + fallen.renown / 2
}

test "the fact beside the legend is word for word her account of the stroll" (
  seed: u32,
  manner: Manner,
) {
  tale = play_until(Game.new(seed), is_at_inn, manner).tale
  for thread in tale.threads {
    expect words.fact(thread) == words.account(thread.fact, Feature { subject: thread.subject() })
  }
}

test "the facts are still her own account if she has thrown her tools away" {
  var state = Game.new(10)
  state.obey(:carry_on)
  for command in List.filled(7, Command.go(:east)) + [:throw, :throw, :throw, :go(:north)] {
    state.obey(command)
  }

  while state.phase is :walking(trip) {
    way = player.heading_for(
      trip,
      point => trip.lane.at(point).ground is :door,
      point => trip.lane.at(point).item is not none,
    )
    state.obey(:go(way else panic("the stroll needs no tool")))
  }

  expect words.fact(state.tale.thread(:hedge)) == "She squeezed through a hedge."
  for thread in state.tale.threads {
    expect words.fact(thread) == words.account(thread.fact, Feature { subject: thread.subject() })
  }
}

test "each seed lays out its own lanes, and the same ones each time" {
  tale = samples.tale_after([[0, 1, 2]])
  expect lane_for(tale, 7) == lane_for(tale, 7) and lane_for(tale, 7) != lane_for(tale, 8)
}

test "a player who ignores every warning gets through the tallest tales in the end" {
  subjects = each(
    [Subject.goose, :hedge, :molehill],
    [:molehill, :goose, :hedge],
    [:hedge, :molehill, :goose],
  )
  talk = player.Talk.planned(List.filled(5, subjects))
  var most_falls = 0
  ended = play_until(Game.new(1), manner: :reckless, talk: talk, is_done: state => {
    most_falls = max(most_falls, state.falls)
    is_over(state)
  })

  expect subjects.all(subject => ended.tale.thread(subject).feature().growth() == 5)
  expect most_falls > 0
}
