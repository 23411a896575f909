// Tales for the tests of several modules.
import ./tale { Tale }
import ./tavern { Evening }
import ./things { Event }

// Their positions are: 0 puddle, 1 goose, 2 hedge, 3 molehill, 4 penny, 5 apple.
pub const facts: List<Event> = [
  Event { deed: :crossed, step: 5 },
  Event { deed: :pecked, step: 9 },
  Event { deed: :cut, step: 14 },
  Event { deed: :peered, step: 20 },
  Event { deed: :pocketed, step: 23 },
  Event { deed: :ate, step: 30 },
]

// Each evening lists the facts that are told for size, for number and for danger.
pub fn tale_after(evenings: [[Int; 3]]) -> Tale {
  var story = Tale.new(facts)
  for choices in evenings {
    var evening = Evening.new(facts)
    for choice in choices { evening.tell(choice) }
    story.retell(evening)
  }

  story
}
