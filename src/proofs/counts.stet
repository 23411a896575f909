// Why a lane has as many of each thing as its tale says.
part of layout

spec fn total_of(features: [Feature], subject: Subject) -> Int {
  features.sum(feature => if feature.subject == subject { feature.count() } else { 0 })
}

// What the order has beyond all of the first `done` obstacles, and one of each of the rest.
spec fn surplus(order: [Feature], obstacles: [Feature], done: Int, subject: Subject) -> Int {
  require 0 <= done <= obstacles.size

  order.count(obstacle => obstacle.subject == subject)
    - total_of(obstacles[..done], subject)
    - obstacles[done..].count(obstacle => obstacle.subject == subject)
}
