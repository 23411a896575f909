// What her account of a walk may say, for the claims on a Walk.
part of walk

// No story counts more than the walk shows that she did.
pub spec fn Walk.keeps_count(self) -> Bool {
  opaque
  @lane.has_its_obstacles()
    and every subject: Subject { not subject.is_obstacle or @lane.prizes_left(subject) == 0 }
    and every deed: Deed { count_told(@account.stories, deed) <= @count_shown(deed) }
}

// What makes her record a deed.
spec type Occasion = touch | prize | passing | rout | blow

spec fn occasion_of(deed: Deed, lane: Lane) -> Occasion {
  match deed {
    :cut => :touch
    :crossed | :delved => if lane.form_of(deed.subject).size == 0 { :touch } else { :passing }
    :skirted | :dodged | :squeezed | :passed => :passing
    :pocketed | :ate => :prize
    :routed => :rout
    :pecked => :blow
  }
}

// How many she has done that to, going by what's gone from the lane and how far she has got.
spec fn Walk.count_shown(self, deed: Deed) -> Int {
  match occasion_of(deed, @lane) {
    :touch => count_touched(@lane.bands, deed, @account.done)
    :prize => @lane.number_of(deed.subject) - @lane.prizes_left(deed.subject)
    :passing if deed is :dodged => count_outrun(@lane.nests, @lane.bands, @furthest_column)
    :passing => count_passed(@lane.bands, deed.subject, @furthest_column)
    :rout => @lane.nests.size - @geese.size
    :blow => min(@lane.number_of(:goose), 1)
  }
}

// She can do that again and again to the obstacle in that column.
spec fn is_repeatable(deed: Deed, lane: Lane, x: Int) -> Bool {
  occasion_of(deed, lane) is :touch and every band in lane.bands {
    if band.west <= x < band.east { band.subject == deed.subject }
  }
}

spec fn count_touched(bands: [Band], deed: Deed, done: Set<(Deed, Band)>) -> Int {
  opaque

  claim 0 <= result <= bands.count(band => band.subject == deed.subject)

  bands.count(band => band.subject == deed.subject and done.has((deed, band)))
}

spec fn count_passed(bands: [Band], subject: Subject, column: Int) -> Int {
  opaque

  claim 0 <= result <= bands.count(band => band.subject == subject)

  bands.count(band => band.subject == subject and band.east <= column)
}

spec fn count_outrun(nests: [Point], bands: [Band], column: Int) -> Int {
  opaque

  claim 0 <= result <= nests.size

  nests.count(nest => is_behind(nest, bands, column))
}

// That square is in a band that ends by that column.
spec fn is_behind(square: Point, bands: [Band], column: Int) -> Bool {
  bands.any(band => band.west <= square.x < band.east and band.east <= column)
}

spec fn count_told(stories: [Story], deed: Deed) -> Int {
  opaque

  claim result >= 0

  stories.first_where(story => story.deed == deed)?.count else 0
}

// She never tells of four pennies when there were three.
pub spec fn Walk.has_fitting_stories(self) -> Bool {
  every story in @account.stories { 1 <= story.count <= @lane.number_of(story.deed.subject) }
}

pub proof fn no_story_outnumbers_its_thing(trip: Walk) {
  require trip.keeps_count()

  about trip.keeps_count()
  claim trip.has_fitting_stories()

  prove every story in trip.account.stories {
    story.count == count_told(trip.account.stories, story.deed)
  }
}

proof fn touching_adds_one(
  bands: [Band],
  before: Set<(Deed, Band)>,
  after: Set<(Deed, Band)>,
  added: (Deed, Band),
) {
  require bands.has(added.1), added.1.subject == added.0.subject
  require after.has(added), every entry in before { after.has(entry) }
  claim every deed: Deed {
    count_touched(bands, deed, after)
      >= count_touched(bands, deed, before) + Int(deed == added.0 and not before.has(added))
  }
}

proof fn passing_adds_one(bands: [Band], from: Int, to: Int) {
  require from < to
  claim every subject: Subject {
    is_passed = bands.any(band => band.subject == subject and band.east == to)
    count_passed(bands, subject, to) >= count_passed(bands, subject, from) + Int(is_passed)
  }
}

proof fn outrunning_adds_all(lane: Lane, from: Int, to: Int) {
  require lane.has_bands_in_order(), from < to
  claim count_outrun(lane.nests, lane.bands, to)
    >= count_outrun(lane.nests, lane.bands, from) + count_gained(:dodged, lane, to)
}

// She has a story about each obstacle that she has been beyond.
pub spec fn Walk.has_story_of_all_passed(self) -> Bool {
  @position.x <= @furthest_column and has_stories_up_to(@furthest_column, @lane, @account.stories)
}

spec fn has_stories_up_to(column: Int, lane: Lane, stories: [Story]) -> Bool {
  lane.has_bands_in_order()
    and (every band in lane.bands {
      if band.subject.is_place and band.east <= column { is_about(stories, band.subject) }
    })
    and every nest in lane.nests {
      if is_behind(nest, lane.bands, column) { is_about(stories, :goose) }
    }
}

// She still has a story about each thing that she had one about.
spec fn Walk.forgets_nothing(self, before: [Story]) -> Bool {
  every subject: Subject {
    not is_about(before, subject) or is_about(@account.stories, subject)
  }
}

// Each story is as it was, or has been earned on one of those occasions.
spec fn Walk.adds_only(self, before: [Story], occasions: [Occasion]) -> Bool {
  every story in @account.stories {
    before.has(story)
      or (occasions.has(occasion_of(story.deed, @lane))
        and is_earned(story, before, @tools, count_gained(story.deed, @lane, @position.x)))
  }
}

// How many she does that to at once, in that column.
spec fn count_gained(deed: Deed, lane: Lane, x: Int) -> Int {
  if deed is not :dodged { return 1 }
  passed = lane.bands.first_where(band => band.east == x) else return 0
  lane.nests.count(nest => passed.west <= nest.x < passed.east)
}

// A story starts at that count or goes up by it, names only a tool that she holds, and never
// gets back a tool that it has left out.
spec fn is_earned(story: Story, before: [Story], tools: [Subject], count: Int) -> Bool {
  subject = story.deed.subject
  (story.lacked_tool or not subject.has_tool or tools.has(subject))
    and (story.count == count or any earlier in before {
      earlier.deed == story.deed
        and story.count == earlier.count + count
        and (story.lacked_tool or not earlier.lacked_tool)
    })
}

// Each story is as it was, or names the place that she's near now.
spec fn Walk.says_where(self, before: [Story]) -> Bool {
  every story in @account.stories {
    before.has(story) or is_where(story.deed, story.near, @lane, @position)
  }
}

// A story of a place names no other, and nor does one of getting past a goose.
spec fn is_where(deed: Deed, near: Feature?, lane: Lane, square: Point) -> Bool {
  opaque
  if deed.subject.is_place or deed is :dodged { return near is none }
  lane.is_whereabouts(square, near?.subject)
    and if near is some(found) { found == lane.form_of(found.subject) }
}
