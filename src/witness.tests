// A model of her own account. A witness watches the map as she wanders through a random tale, and
// works out what she has done without looking at her record of it.
import random { Rng }
import ./lane { Direction, Ground }
import ./layout
import ./player
import ./samples
import ./screens
import ./things { Deed, Feature, Subject }
import ./walk { Walk }
import ./words

// A deed, and which of the tale's geese, say, she did it to.
data Feat { deed: Deed, which: Int }

// What being east of a place shows that she did.
fn deed_of_being_beyond(obstacle: Feature) -> Deed {
  match obstacle.subject {
    :puddle => if obstacle.size > 0 { :crossed } else { :skirted }
    :molehill => if obstacle.size > 0 { :delved } else { :passed }
    :hedge => :squeezed
    :goose | :penny | :apple => panic("it isn't a place")
  }
}

// All that the map shows at this moment.
fn feats_in_sight(trip: Walk) -> List<Feat> {
  var feats = List<Feat>()
  underfoot = trip.lane.at(trip.position).ground
  for which, band in trip.lane.bands {
    obstacle = trip.lane.feature(band.subject)
    if trip.position.x >= band.east and band.subject is not :goose {
      feats.push(Feat { deed: deed_of_being_beyond(obstacle), which })
    }

    if band.west <= trip.position.x < band.east and obstacle.size == 0 {
      if underfoot is :shallows { feats.push(Feat { deed: :crossed, which }) }
      if underfoot is :mound { feats.push(Feat { deed: :delved, which }) }
    }

    columns = trip.lane.columns[band.west..band.east]
    if columns.any(column => column.any(cell => cell.ground is :stubble)) {
      feats.push(Feat { deed: :cut, which })
    }
  }

  for which, nest in trip.lane.nests {
    if trip.position.x >= trip.lane.band_at(nest).east { feats.push(Feat { deed: :dodged, which }) }
  }

  for deed in [Deed.pocketed, :ate] {
    left = trip.lane.columns.sum(column => column.count(cell => cell.item == :prize(deed.subject)))
    for which in left..trip.lane.feature(deed.subject).count() { feats.push(Feat { deed, which }) }
  }

  for which in trip.geese.size..trip.lane.nests.size { feats.push(Feat { deed: :routed, which }) }
  if trip.notices.has(:hurt_by(:goose)) { feats.push(Feat { deed: :pecked, which: 0 }) }
  feats
}

// What she held when she did a feat, and what she was near.
data Scene { tools: List<Subject>, near: Feature? }

const squares_of_places: List<(Subject, List<Ground>)> = [
  (:puddle, [:shallows, :deeps]),
  (:hedge, [:hedge, :stubble]),
  (:molehill, [:mound, :rock, :tunnel]),
]

// Looks further and further out, for each place in turn.
fn closest_place(trip: Walk) -> Feature? {
  for reach in 0..=4 {
    ring = trip.lane.points().filter(point => point.distance(trip.position) == reach)
    for (subject, grounds) in squares_of_places {
      if ring.any(point => grounds.has(trip.lane.at(point).ground)) {
        return trip.lane.feature(subject)
      }
    }
  }

  none
}

fn true_whereabouts(deed: Deed, count: Int, last: Scene) -> Text {
  if not [Deed.pecked, :routed, :pocketed, :ate].has(deed) { return "" }
  name = words.name(last.near else return "")
  article = if "aeiou".has(name[0]) { "an" } else { "a" }
  " {if count == 1 { "That" } else { "The last" }} was near {article} {name}."
}

const amounts = [
  "one", "two", "three", "four", "five", "six", "seven", "eight", "nine", "ten", "eleven",
]

// What she should say of that thing, if anything.
fn true_account(seen: Map<Feat, Scene>, feature: Feature) -> Text? {
  feats = seen.keys().filter(feat => feat.deed.subject == feature.subject)
  deed = try feats.max_by(feat => feat.deed.drama)?.deed
  count = feats.count(feat => feat.deed == deed)
  all_of_them = words.phrase(feature)
  (before, some(after)) =
    words.sentence(deed, feature).cut_text(all_of_them) else panic("each sentence names its thing")
  share = if count == feature.count() { "" } else { "{amounts[count - 1]} of " }
  was_without =
    seen.any((feat, scene) => feat.deed == deed and not scene.tools.has(feature.subject))
  ending = if feature.subject.has_tool and was_without { "." } else { after }
  scenes = seen.filter_map((feat, scene) => if feat.deed == deed { scene } else { none })
  "{before}{share}{all_of_them}{ending}{true_whereabouts(deed, count, scenes[count - 1])}"
}

// What she's after for a few turns. Hurrying leaves prizes and weapons lying.
type Whim = dawdle | hurry | fetch | fight

fn next_move(trip: Walk, whim: Whim, furthest_column: Int, edit rng: Rng) -> Direction {
  way: Direction? = match whim {
    :dawdle => Direction.all[rng.below(4)]
    :hurry => player.heading_for(trip, point => point.x > furthest_column, _ => false)
    :fight => player.heading_for(
      trip,
      point => trip.geese.any(bird => bird.covers(point)),
      point => point.distance(trip.position) > 4,
    )
    :fetch => none
  }

  way else player.heading(trip)
}

test "at every turn, her account is what a witness saw" (seed: u32, has_homes: Bool, throws: Bool) {
  var rng = random.new(seed)
  rounds = rng.between(0, 5)
  tale = if has_homes {
    samples.random_housed_tale(rounds, edit rng)
  } else {
    samples.random_tale(rounds, edit rng)
  }

  var trip = Walk.new(layout.build(tale.features(), edit rng), 100_000)
  var seen = Map<Feat, Scene>(), whim = Whim.hurry, furthest_column = 0
  while furthest_column < layout.inn_corner(trip.lane).x {
    if rng.chance(0.15) { whim = Whim.all[rng.below(Whim.all.size)] }
    earlier = (seen.size, trip.account.stories)
    way = next_move(trip, whim, furthest_column, edit rng)
    trip.act(if throws and rng.chance(0.3) { :throw } else { :go(way) })
    furthest_column = max(furthest_column, trip.position.x)
    for feat in feats_in_sight(trip) {
      if not seen.has(feat) {
        seen[feat] = Scene { tools: trip.tools, near: closest_place(trip) }
      }
    }

    if (seen.size, trip.account.stories) == earlier { continue }

    // The inn as it would be if the walk ended now, wide enough to keep each story on one line.
    inn = screens.of_inn(tale, trip.account.stories, "", (160, 24))
    offered = inn.text.lines().filter_map(line => line.cut(']').1.map(told => Text(told.trim())))
    expected = tale.features().filter_map(feature => true_account(seen, feature))
    expect offered.sorted() == expected.sorted()
  }
}

// The words by which a sentence says that a tool or a route went unused.
const denials = [" dry", "spared", "no help", "kept out", "scorning"]

// The thing whose tool or route she used in that turn, if any.
fn means_used(before: Walk, after: Walk, way: Direction) -> Subject? {
  if after.notices.any(notice => notice is :struck(_) | :goose_fled) {
    return if after.tools.has(:goose) { :goose } else { none }
  }

  ground = before.lane.at(before.position.toward(way)).ground
  if not ground.admits(before.tools) { return none }
  match ground {
    :shallows | :deeps => :puddle
    :hedge => :hedge
    :mound | :tunnel => :molehill
    else => none
  }
}

fn is_painless(trip: Walk, way: Direction) -> Bool {
  later = trip.after(:go(way))
  later.turn > trip.turn and later.hearts >= trip.hearts
}

test "she never says that she left unused what she has used" (seed: u32) {
  var rng = random.new(seed)
  features = Subject.all.map(subject => Feature { subject, size: rng.below(3) })
  var trip = Walk.new(layout.build(features, edit rng), 100_000)
  var used = Set<Subject>(), whim = Whim.fetch, furthest_column = 0
  while furthest_column < layout.inn_corner(trip.lane).x {
    if rng.chance(0.3) { whim = Whim.all[rng.below(Whim.all.size)] }

    // She dodges when she can, since a peck would be a better story than getting by.
    var way = next_move(trip, whim, furthest_column, edit rng)
    if not is_painless(trip, way) {
      way = Direction.all.first_where(one => is_painless(trip, one)) else way
    }

    before = copy trip
    trip.act(:go(way))
    furthest_column = max(furthest_column, trip.position.x)
    if means_used(before, trip, way) is some(subject) { used.add(subject) }
    for story in trip.account.stories.filter(story => used.has(story.subject())) {
      account = words.account(story, trip.lane.feature(story.subject()))
      for denial in denials { expect not account.contains(denial) }
    }
  }
}
