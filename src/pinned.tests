// Pins a few whole games, so that no change alters what a seed gives by accident. The numbers are
// just what the game gave when they were taken, and say nothing of whether that's right.
//
// They depend on the moves of player.tests too. If only that changes, take them again.
import ./game { Game }
import ./lane { Lane }
import ./player { Manner, is_over, play_until, trip_of }
import ./screens { look }

fn hashed(text: Str, take hash: u32) -> u32 {
  for byte in text.bytes { hash = hash *% 31 +% u32(byte) }
  hash
}

// A number that depends on every square, hazard and goose of the lane, as they're printed.
fn fingerprint(lane: Lane) -> u32 {
  var hash: u32 = 0
  for point in lane.points() {
    hash = hashed("{lane.at(point)} {[lane.hazards.get(point)]} {lane.nests.has(point)}", hash)
  }

  hash
}

// This pins the six lanes and the final renown of four games in which she never answers the
// landlady. The numbers may change only with a rule for laying out or walking a lane with no homes,
// for what the inn offers, or for renown.
test "these games with no answer have these lanes and this renown" {
  endings = [u32(1), 7, 14, 17].map(seed => {
    var lanes: u32 = 0
    ended = play_until(Game.new(seed), state => {
      if state.phase is :setting_out {
        var underway = copy state
        underway.obey(:carry_on)
        lanes = lanes +% fingerprint(trip_of(underway).lane)
      }

      is_over(state)
    })

    (lanes, ended.renown)
  })

  expect endings == [(2762618831, 153), (3933353893, 207), (3194204306, 138), (3690294435, 138)]
}

// This pins the text of every screen after the title page, but for its line of keys, in two games
// with answers and no throw. The numbers may change only when a rule, a sentence or a picture that
// those games show is meant to change, and so never for a change to throwing.
test "these games with no throw have these screens, key for key" {
  fingerprints = [(u32(1), Manner.careful), (10, :reckless)].map(((seed, manner)) => {
    var start = Game.new(seed), hash: u32 = 0
    start.obey(:carry_on)
    _ = play_until(start, manner: manner, talk: :with_answers, is_done: state => {
      hash = hashed(look(state).text.lines()[..23].join("\n"), hash)
      is_over(state)
    })

    hash
  })

  expect fingerprints == [1748224382, 1208285616]
}
