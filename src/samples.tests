// Tales and lanes for the tests of several modules.
import ./lane { Cell, Lane }
import ./tale { Tale }
import ./tavern { Evening }
import ./things { Event, Feature }

// Their positions are: 0 puddle, 1 goose, 2 hedge, 3 molehill, 4 penny, 5 apple.
pub const facts: List<Event> = [
  Event { deed: :crossed, step: 5 },
  Event { deed: :pecked, step: 9 },
  Event { deed: :cut, step: 14 },
  Event { deed: :peered, step: 20 },
  Event { deed: :pocketed, step: 23 },
  Event { deed: :ate, step: 30 },
]

// Each evening lists the facts that are told for size, for number and for danger.
pub fn tale_after(evenings: [[Int; 3]]) -> Tale {
  var story = Tale.new(facts)
  for choices in evenings {
    var evening = Evening.new(facts)
    for choice in choices { evening.tell(choice) }
    story.retell(evening)
  }

  story
}

table cell_for(mark: u8) -> Cell {
  '.'  => Cell { ground: :grass }
  '-'  => Cell { ground: :shallows }
  '~'  => Cell { ground: :deeps }
  '%'  => Cell { ground: :hedge }
  '_'  => Cell { ground: :tunnel }
  'D'  => Cell { ground: :door }
  'o'  => Cell { ground: :grass, item: :tool(:puddle) }
  's'  => Cell { ground: :grass, item: :tool(:hedge) }
  'c'  => Cell { ground: :grass, item: :tool(:goose) }
  '$'  => Cell { ground: :grass, item: :prize(:penny) }
  'a'  => Cell { ground: :grass, item: :prize(:apple) }
  else => Cell { ground: :rock }
}

// A lane whose middle row is drawn in `marks`. Its other rows are all `verge`.
pub fn corridor(marks: Str, features: [Feature], verge: u8 = '#') -> Lane {
  var built = Lane { features }
  for mark in marks.bytes {
    var column = [cell_for(verge); lane.height]
    column[lane.gate.y] = cell_for(mark)
    built.columns.push(column)
  }

  built
}
