// Why a lane has as many of each thing as its tale says.
part of layout

// How many bands that subject needs.
spec fn total_of(features: [Feature], subject: Subject) -> Int {
  features.sum(feature => if feature.subject == subject and feature.has_band() {
    feature.count()
  } else {
    0
  })
}

proof fn totals_are_as_told(built: Lane) {
  require built.features.all_distinct(feature => feature.subject)
  claim every subject: Subject {
    total_of(built.features, subject)
      == if built.form_of(subject).has_band() { built.number_of(subject) } else { 0 }
  }
}

// What the order has beyond all of the first `done` obstacles, and one of each of the rest.
spec fn surplus(order: [Feature], obstacles: [Feature], done: Int, subject: Subject) -> Int {
  require 0 <= done <= obstacles.size

  order.count(obstacle => obstacle.subject == subject)
    - total_of(obstacles[..done], subject)
    - obstacles[done..].count(obstacle => obstacle.subject == subject)
}

spec fn has_same_prizes(after: Lane, before: Lane) -> Bool {
  every subject: Subject { after.prizes_left(subject) == before.prizes_left(subject) }
}

spec fn has_more_prizes(after: Lane, before: Lane, prize: Subject, added: Int) -> Bool {
  every subject: Subject {
    after.prizes_left(subject)
      == before.prizes_left(subject) + if subject == prize { added } else { 0 }
  }
}

proof fn homes_have_bands(built: Lane) {
  require things.has_sound_homes(built.features), built.has_its_obstacles()
  claim every thing in built.features {
    if thing.home is some(place) { built.bands.count(band => band.subject == place) > 0 }
  }
}
