// Tales and lanes for the tests of several modules.
import random
import ./lane { Band, Cell, Lane, Point }
import ./layout
import ./tale { Tale }
import ./tavern { Evening }
import ./things { Deed, Feature, Story, Subject }

// Their positions are: 0 puddle, 1 goose, 2 hedge, 3 molehill, 4 penny, 5 apple.
pub const facts: List<Story> = [
  Story { deed: :crossed, step: 5 },
  Story { deed: :pecked, step: 9 },
  Story { deed: :cut, step: 14 },
  Story { deed: :passed, step: 20 },
  Story { deed: :pocketed, step: 23 },
  Story { deed: :ate, step: 30 },
]

// Each evening lists the facts that are told for size, for number and for danger.
pub fn tale_after(evenings: [[Int; 3]]) -> Tale {
  var tale = Tale.new(facts)
  for choices in evenings {
    var evening = Evening.new(facts)
    for choice in choices { evening.tell(choice) }
    tale.retell(evening)
  }

  tale
}

// The facts, with the story of that thing having been near that place.
pub fn facts_near(tale: Tale, thing: Subject, place: Subject) -> List<Story> {
  var happened = facts
  happened[Int(thing)].near = tale.thread(place).feature()
  happened
}

// One more evening, on which she tells the landlady, if she asks, that the thing was near the
// place.
pub fn house(edit tale: Tale, choices: [Int], thing: Subject, place: Subject) {
  var evening = Evening.new(facts_near(tale, thing, place))
  for choice in choices { evening.tell(choice) }
  evening.answer_with(Int(thing), tale.features())
  tale.retell(evening)
}

// The tale after so many evenings of telling things at random.
pub fn random_tale(rounds: Int, edit rng: random.Rng) -> Tale {
  var evenings = List<[Int; 3]>()
  for _ in 0..rounds {
    choices = rng.sample([0, 1, 2, 3, 4, 5], 3)
    evenings.push([choices[0], choices[1], choices[2]])
  }

  tale_after(evenings)
}

// The same, but each evening she tries the landlady with one of the three.
pub fn random_housed_tale(rounds: Int, edit rng: random.Rng) -> Tale {
  var tale = tale_after([])
  places = rng.sample([Subject.puddle, :hedge, :molehill], 2)
  for round in 0..rounds {
    thing = [Subject.goose, :penny, :apple][rng.below(3)]
    place = places[rng.below(2)]
    others = Subject.all.filter(subject => subject != thing and subject != place)
    var told = [place, thing] + rng.sample(others, 2)
    if round > 0 { rng.shuffle(edit told) }
    house(edit tale, told.map(subject => Int(subject)), thing, place)
  }

  tale
}

pub fn random_features(rounds: Int, edit rng: random.Rng) -> List<Feature> {
  random_tale(rounds, edit rng).features()
}

// All that five evenings can make of that thing.
pub fn every_form(subject: Subject) -> List<Feature> {
  var forms = List<Feature>()
  for size in 0..=5 {
    for number in 0..=5 - size {
      for danger in 0..=5 - size - number { forms.push(Feature { subject, size, number, danger }) }
    }
  }

  forms
}

// The things of the stroll, with one of them changed.
pub fn truth_but(changed: Feature) -> List<Feature> {
  Subject.all.map(subject => if subject == changed.subject { changed } else { Feature { subject } })
}

// The lane that the game lays out for those things.
pub fn lane_of(features: [Feature], seed: Int) -> Lane {
  var rng = random.new(seed)
  layout.build(features, edit rng)
}

table cell_for(mark: u8) -> Cell {
  '.'  => Cell { ground: :grass }
  '-'  => Cell { ground: :shallows }
  '~'  => Cell { ground: :deeps }
  '%'  => Cell { ground: :hedge }
  '_'  => Cell { ground: :tunnel }
  'D'  => Cell { ground: :door }
  'o'  => Cell { ground: :grass, item: :tool(:puddle) }
  's'  => Cell { ground: :grass, item: :tool(:hedge) }
  'c'  => Cell { ground: :grass, item: :tool(:goose) }
  '$'  => Cell { ground: :grass, item: :prize(:penny) }
  'a'  => Cell { ground: :grass, item: :prize(:apple) }
  else => Cell { ground: :rock }
}

table obstacle_for(mark: u8) -> Subject? {
  '-' or '~' => :puddle
  '%'        => :hedge
  else       => none
}

// A lane whose middle row is drawn in `marks`. Its other rows are all `verge`. Each stretch of
// water or hedge is one obstacle, and any rock is a hill's. A goose starts on the middle row in
// each of the columns in `geese`.
pub fn corridor(marks: Str, features: [Feature], verge: u8 = '#', geese: [Int] = []) -> Lane {
  var built = Lane { features, nests: geese.map(x => Point { x, y: lane.gate.y }) }
  if not features.any(feature => feature.subject is :molehill) {
    built.features.push(Feature { subject: :molehill, size: 1 })
  }

  for mark in marks.bytes {
    var column = [cell_for(verge); lane.height]
    column[lane.gate.y] = cell_for(mark)
    built.columns.push(column)
  }

  var west = 0
  for stretch in marks.bytes.chunks_by(mark => obstacle_for(mark)) {
    east = west + stretch.size
    if obstacle_for(stretch[0]) is some(subject) { built.bands.push(Band { subject, west, east }) }
    west = east
  }

  built
}

// For each deed, her account at its longest: "one of three", or "three of five" and up.
pub fn wordiest_stories(feature: Feature, place: Feature? = none) -> List<Story> {
  near = if feature.subject.is_place { none } else { place }
  count = if feature.count() == 12 { 11 } else if feature.count() > 3 { 3 } else { 1 }
  Deed.all
    .filter(deed => deed.subject == feature.subject)
    .map(deed => Story { deed, step: 1, count, near })
}
