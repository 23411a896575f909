// What a tale can be about, what she can do to those things, and how far they can grow.

pub const round_count = 5

// An obstacle lies across the lane. Anything else is a prize, which she may leave where it is. The
// molehill has a route in place of a tool. A place is a puddle, a hedge or a molehill, of any size:
// somewhere that a deed can be near.
pub table Subject | is_obstacle: Bool | has_tool: Bool | is_place: Bool {
  puddle          | true              | true           | true
  goose           | true              | true           | false
  hedge           | true              | true           | true
  molehill        | true              | false          | true
  penny           | false             | false          | false
  apple           | false             | false          | false
}

// Of two deeds with the same subject, the one with more drama makes the better story.
pub table Deed | subject: Subject | drama: Int {
  skirted      | :puddle          | 0
  crossed      | :puddle          | 1
  dodged       | :goose           | 0
  pecked       | :goose           | 1
  routed       | :goose           | 2
  squeezed     | :hedge           | 0
  cut          | :hedge           | 1
  passed       | :molehill        | 0
  delved       | :molehill        | 1
  pocketed     | :penny           | 0
  ate          | :apple           | 0
}

// What she has to tell of one thing that she met on a walk. She did the deed to `count` different
// ones of its subject, and to the last of them at that step. `lacked_tool` says that she was
// without its tool for any of them. `near` is the place that she was near at that step, as it stood
// on that walk.
pub data Story {
  deed: Deed,
  step: Size,
  count: Size = 1,
  lacked_tool: Bool = false,
  near: Feature? = none,
} where near is not some(place) or (place.subject.is_place and not deed.subject.is_place)

pub fn Story.subject(self) -> Subject { @deed.subject }

pub spec fn is_about(stories: [Story], subject: Subject) -> Bool {
  opaque
  stories.any(story => story.deed.subject == subject)
}

// How often a thing has been stretched in one way. At 0, it's the plain truth.
pub type Level = Int where 0 <= it <= round_count

// A thing as the tavern believes it to be. Its home is the place that the landlady has put it in.
pub data Feature {
  subject: Subject,
  size: Level = 0,
  number: Level = 0,
  danger: Level = 0,
  home: Subject? = none,
}

// How many of the thing there are.
pub fn Feature.count(self) -> Size { [1, 3, 5, 7, 9, 12][@number] }

// Whether each one has a stretch of lane to itself. A housed goose doesn't.
pub fn Feature.has_band(self) -> Bool { @subject.is_obstacle and @home is none }

// The renown for getting the better of one of them.
pub fn Feature.worth(self) -> Size { (1 + 2 * @size) * (1 + 2 * @danger) }

// The same, with its home's added. `features` is the tale that it's in.
pub fn Feature.worth_in(self, features: [Feature]) -> Size {
  place = @home else return @worth()
  home =
    features.first_where(feature => feature.subject == place) else panic("a home is in the tale")
  @worth() + home.worth()
}

// The hearts for eating one of them.
pub fn Feature.healing(self) -> Size { 1 + @size + Int(@home is not none) }

// The hearts that one blow from it costs.
pub fn Feature.harm(self) -> Size { [1, 1, 1, 2, 2, 3][@danger] }

// It's about that thing, and counts at least one of them and no more than there are.
pub spec fn Story.fits(self, thing: Feature) -> Bool {
  @deed.subject == thing.subject and 1 <= @count <= thing.count()
}

// Each home is an enlarged place, and what lives there isn't a place.
pub spec fn has_sound_homes(features: [Feature]) -> Bool {
  opaque
  every thing in features {
    if thing.home is some(home) {
      home.is_place
        and not thing.subject.is_place
        and features.any(place => place.subject == home and place.size > 0)
    }
  }
}

// Between them, the penny and the apple have been told for number at most that often.
pub spec fn has_few_prizes(features: [Feature], tellings: Int) -> Bool {
  opaque
  every penny in features {
    every apple in features {
      if penny.subject is :penny and apple.subject is :apple {
        penny.number + apple.number <= tellings
      }
    }
  }
}

// Between them, any two things have been told for danger at most that often.
pub spec fn has_few_dangers(features: [Feature], tellings: Int) -> Bool {
  opaque
  every one in features {
    every other in features {
      one.subject == other.subject or one.danger + other.danger <= tellings
    }
  }
}
