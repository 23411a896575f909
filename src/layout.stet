// Turns the features of a tale into a lane. Each obstacle gets a band of columns, with a clearing
// before it, so the lane gets longer as the tale grows.
part maze, homes, prizes, hazards
part proofs/maze, proofs/way_through, proofs/counts, proofs/room, proofs/nests, proofs/arming

import random { Rng }
import ./goose
import ./lane { Band, Cell, Direction, Ground, Hazard, Lane, Point, gate, height, touches }
import ./route { can_bring, can_reach, can_tread }
import ./things { Feature, Subject }

const inn_width = 7
const inn_height = 5

// The verges wander, but never take more than this many rows from either side.
const max_verge = 2

// The first obstacle of each kind has a wider clearing, with room for its tool.
const wide_clearing = 4
const narrow_clearing = 2

pub fn build(features: [Feature], edit rng: Rng) -> Lane {
  proved require features.all_distinct(feature => feature.subject)
  proved require features.any(feature => feature.subject.is_obstacle)
  proved require things.has_sound_homes(features)
  proved require if features.any(thing => thing.home is not none) {
    things.has_few_prizes(features, things.round_count)
  }

  proved require things.has_few_dangers(features, things.round_count)

  claim never panics
  claim terminates
  claim result.features == features
  claim result.is_as_told()
  claim route.is_passable(result) and result.has_staggered_hazards()

  var built = Lane { features }
  proof route.starts_at_gate(built)
  order = marching_order(features, edit rng)
  for at, obstacle in order {
    // She can reach all of the lane so far, and bring every tool so far to its east end.
    invariant built.features == features and leads_on(built, tools_so_far(built))
    invariant built.is_banded() and built.has_no_untold_danger() and built.has_staggered_hazards()
    invariant every subject: Subject { built.prizes_left(subject) == 0 }
    invariant has_geese_so_far(built) and is_settled(built) and has_empty_homes(built)
    invariant at == 0 or built.columns.size > narrow_clearing
    invariant every subject: Subject {
      built.bands.count(band => band.subject == subject)
        == order[..at].count(done => done.subject == subject)
    }

    add_clearing(edit built, obstacle, edit rng)
    add_obstacle(edit built, obstacle, edit rng)
  }

  prove built.has_its_obstacles() by { totals_are_as_told(built) }
  proof homes_have_bands(built)
  spec crossed = built
  add_grass(edit built, wide_clearing, edit rng)
  proof open_ground_leads_on(crossed, built, tools_so_far(built))
  proof lane_is_roomy(built)
  proof no_prize_is_astray(built)
  for at, feature in features {
    invariant is_roomy(built) and built.has_prizes_at_home() and is_settled(built)
    invariant built.has_its_obstacles() and built.has_no_untold_danger()
    invariant every subject: Subject {
      is_done = not subject.is_obstacle and features[..at].any(done => done.subject == subject)
      built.prizes_left(subject) == if is_done { built.number_of(subject) } else { 0 }
    }

    invariant built.columns.size > 0 and ends_in_clearing(built, tools_so_far(built))

    if not feature.subject.is_obstacle { add_prizes(edit built, feature, edit rng) }
  }

  arm_prizes(edit built)
  add_inn(edit built, edit rng)
  built
}

// The grass before that obstacle, with its tool if she has yet to come by that. The first of the
// geese's homes always has one of them, so their weapon lies there too.
fn add_clearing(edit built: Lane, obstacle: Feature, edit rng: Rng) {
  proved require leads_on(built, tools_so_far(built)) and built.features.has(obstacle)
  claim never panics
  claim ends_in_clearing(built, tools_so_far(built) + tool_for(obstacle.subject))
  claim if (old built).is_banded() { built.is_banded() }
  claim has_same_prizes(built, old built) and built.columns.size >= narrow_clearing
  claim is_extension(built, old built)

  is_first = not built.bands.any(band => band.subject == obstacle.subject)
  add_grass(edit built, if is_first { wide_clearing } else { narrow_clearing }, edit rng)
  if is_first and geese_housed_in(built, obstacle) is some(geese) and geese.size > 0 {
    built.set_item(Point { x: built.width() - 3, y: open_row(edit rng) }, :tool(:goose))
  }

  proof open_ground_leads_on(old built, built, tools_so_far(built))
  if is_first and obstacle.subject.has_tool and obstacle.size > 0 {
    spot = Point { x: built.width() - 2, y: open_row(edit rng) }
    built.set_item(spot, :tool(obstacle.subject))
    proof tool_is_brought(old built, built, spot, obstacle.subject, tools_so_far(built))
  } else {
    proof fewer_are_brought(
      built,
      tools_so_far(built),
      tools_so_far(built) + tool_for(obstacle.subject),
    )
  }
}

// One of each obstacle comes in the given order, and the extra ones turn up anywhere among them.
fn marching_order(features: [Feature], edit rng: Rng) -> List<Feature> {
  claim every obstacle in result { features.has(obstacle) and obstacle.has_band() }
  claim every subject: Subject {
    result.count(obstacle => obstacle.subject == subject) == total_of(features, subject)
  }

  obstacles = features.filter(feature => feature.has_band())
  var order = obstacles
  for at, obstacle in obstacles {
    for placed in 1..obstacle.count() {
      invariant every subject: Subject {
        surplus(order, obstacles, at, subject)
          == if subject == obstacle.subject { placed - 1 } else { 0 }
      }

      order.insert(rng.below(order.size + 1), obstacle)
    }
  }

  order
}

// A row that no verge reaches.
fn open_row(edit rng: Rng) -> Int { rng.between(max_verge, height - 1 - max_verge) }

fn add_grass(edit built: Lane, width: Int, edit rng: Rng, with_verges: Bool = true) {
  proved require width > 0
  claim is_extension(built, old built) and built.columns.size == old built.columns.size + width
  claim every x in old built.columns.size..built.columns.size { is_bare_grass(built, x) }
  claim has_same_prizes(built, old built)
  claim with_verges or every x in old built.columns.size..built.columns.size {
    every y in 0..height { built.cell(x, y).ground is :grass }
  }

  var north = 0, south = 0
  for x in 0..width {
    if with_verges and x % 3 == 0 {
      (north, south) = (rng.between(0, max_verge), rng.between(0, max_verge))
    }

    var column = [Cell { ground: :nothing }; height]
    for y in north..height - south { column[y].ground = :grass }
    built.columns.push(column)
  }
}

fn band_width(obstacle: Feature) -> Int {
  match obstacle.subject {
    :puddle => 3 + 3 * obstacle.size
    :goose => 3 + obstacle.size
    :hedge => 1 + 2 * obstacle.size
    :molehill => 3 + 4 * obstacle.size  // A maze needs an odd width.
    :penny | :apple => 0
  }
}

fn add_obstacle(edit built: Lane, obstacle: Feature, edit rng: Rng) {
  proved require obstacle.has_band()
  proved require ends_in_clearing(built, tools_so_far(built) + tool_for(obstacle.subject))
  proved require obstacle == built.form_of(obstacle.subject) and is_due(built, obstacle)
  proved require has_geese_so_far(built)
  claim has_geese_so_far(built)
  claim if is_settled(old built) { is_settled(built) }
  claim if has_empty_homes(old built) { has_empty_homes(built) }
  claim never panics
  claim leads_on(built, tools_so_far(built))
  claim every subject: Subject {
    built.bands.count(band => band.subject == subject)
      == (old built.bands).count(band => band.subject == subject) + Int(subject == obstacle.subject)
  }

  claim has_same_prizes(built, old built) and built.columns.size > old built.columns.size
  claim if (old built).is_banded() { built.is_banded() }
  claim if (old built).has_no_untold_danger() { built.has_no_untold_danger() }
  claim if (old built).has_staggered_hazards() { built.has_staggered_hazards() }

  west = built.width()
  flock = next_flock(built, obstacle)
  add_grass(
    edit built,
    band_width(obstacle) + widening(obstacle, flock),
    edit rng,
    with_verges: not built.is_home(obstacle.subject),
  )
  band = Band { subject: obstacle.subject, west, east: built.width() }
  built.bands.push(band)

  center = Point { x: (band.west + band.east) / 2, y: gate.y + rng.between(-2, 2) }
  fill_band(edit built, obstacle, band, center, edit rng)
  if flock is some(geese) { settle(edit built, geese, band, edit rng) }

  // A goose carries its danger about with it.
  if obstacle.subject is not :goose {
    endanger(edit built, obstacle, center, lane.points_between(band.west, band.east))
  }

  prove tools_so_far(built) == tools_so_far(old built) + tool_for(obstacle.subject)
  proof if is_hill(obstacle) {
    maze_leads_on(old built, built, band, tools_so_far(built))
  } else {
    open_ground_leads_on(old built, built, tools_so_far(built))
  }
}

fn fill_band(edit built: Lane, obstacle: Feature, band: Band, center: Point, edit rng: Rng) {
  spec extra_width = band.east - band.west - band_width(obstacle)
  proved require extra_width >= 0 and extra_width % 2 == 0
  proved require band.west <= center.x < band.east and (center.y - gate.y).abs() <= 2
  proved require is_within(band, built)
  proved require built.cell(center.x, center.y).ground is :grass
  proved require every x in band.west..band.east { is_bare_grass(built, x) }
  claim differs_only_in(band, old built, built)
  claim never panics
  claim has_new_nests(built, old built, band, Int(obstacle.subject is :goose), 1 + obstacle.size)
  claim obstacle.subject is :goose or built.nests == old built.nests
  claim if is_hill(obstacle) { has_all_junctions(built, band) }
  claim if is_hill(obstacle) { is_maze(built, band) } else { has_same_verges(built, old built) }
  claim every x in band.west..band.east {
    every y in 0..height { built.cell(x, y).ground.suits(obstacle) }
  }

  match obstacle.subject {
    :puddle if obstacle.size == 0 =>
      cover(edit built, band, :shallows, point => point.distance(center) <= 1)
    :puddle => {
      cover(edit built, band, :shallows, _ => true)
      cover(
        edit built,
        band,
        :deeps,
        point => band.west < point.x < band.east - 1 or rng.chance(0.3),
      )
    }
    :hedge if obstacle.size == 0 => cover(edit built, band, :hedge, point => point != center)
    :hedge => {
      var unbroken: List<Int> = [center.x]
      if built.is_home(:hedge) { unbroken += [band.west, band.east - 1] }
      cover(edit built, band, :hedge, point => unbroken.has(point.x) or rng.chance(0.6))
    }
    :molehill if obstacle.size == 0 => built.set_ground(center, :mound)
    :molehill => dig_maze(edit built, band, edit rng)
    :goose => built.nests.push(Point { x: band.west + 1, y: center.y - goose.span(obstacle) / 2 })
    :penny | :apple => {}
  }
}

// Lays that ground on the chosen squares between the band's verges.
fn cover(edit built: Lane, band: Band, ground: Ground, is_chosen: fn(Point) -> Bool) {
  claim is_covering(built, old built, band, ground)

  for point in lane.points_between(band.west, band.east) {
    invariant is_covering(built, old built, band, ground)

    if built.at(point).ground is not :nothing and is_chosen(point) {
      built.set_ground(point, ground)
    }
  }
}

// The inn's north-west square.
pub fn inn_corner(built: Lane) -> Point {
  Point { x: built.width() - inn_width, y: gate.y + 1 - inn_height }
}

// The door is the inn's south-west corner, and is level with the gate.
fn add_inn(edit built: Lane, edit rng: Rng) {
  proved require ends_in_clearing(built, tools_so_far(built)) and is_settled(built)
  claim never panics
  claim route.is_passable(built) and is_built_on(built, old built)
  claim has_same_prizes(built, old built)

  add_grass(edit built, inn_width, edit rng)
  corner = inn_corner(built)
  for point in lane.points_between(corner.x, built.width()) {
    invariant is_built_on(built, old built)

    if corner.y <= point.y <= gate.y { built.set_ground(point, :inn) }
  }

  built.set_ground(Point { x: corner.x, y: gate.y }, :door)
  proof inn_is_reached(old built, built, tools_so_far(built))
}
