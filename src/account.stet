// Her own account of a walk: which deeds make a story, and which stories she keeps. Nothing here
// changes the course of the walk.
part of walk

pub type Account {
  // The best story that she has about each thing, in the order that she met them.
  pub readonly stories: List<Story> = [],
  // She meets a lake or a hill when she steps into it, before she has any story about it.
  met: List<Subject> = [],
  // What she has done to which obstacle, so that doing it again doesn't count.
  done: Set<(Deed, Band)> = Set(),
}
  claim @stories.all_distinct(story => story.deed.subject)
  claim every story in @stories { story.count >= 1 }

// Returns whether it's of a new or better deed. The same deed again adds to the count, and a lesser
// one is forgotten.
fn Account.add(edit self, story: Story) -> Bool {
  proved require story.count >= 1

  at = @stories.find_where(kept => kept.subject() == story.subject()) else {
    @met.push_unique(story.subject())
    @stories.push(story)
    @stories.sort_by(kept => @met.find(kept.subject()) else panic("she has met it"))
    return true
  }

  earlier = @stories[at]
  if earlier.deed == story.deed {
    @stories[at] = Story {
      ..story,
      count: earlier.count + story.count,
      lacked_tool: earlier.lacked_tool or story.lacked_tool,
    }

    return false
  }

  if earlier.deed.drama > story.deed.drama { return false }
  @stories[at] = story
  true
}

// She has done that deed to so many that she hadn't done it to before.
fn Walk.record(edit self, deed: Deed, count: Size = 1) {
  proved require count > 0
  claim every story in @account.stories {
    (old @account.stories).has(story)
      or (story.deed == deed and is_earned(story, old @account.stories, @tools, count))
  }

  claim @says_where(old @account.stories)
  claim every told: Deed {
    count_told(@account.stories, told)
      <= count_told(old @account.stories, told) + if told == deed { count } else { 0 }
  }

  claim every subject: Subject {
    is_about(@account.stories, subject)
      == (subject == deed.subject or is_about(old @account.stories, subject))
  }

  lacked_tool = deed.subject.has_tool and not @tools.has(deed.subject)
  story = Story { deed, step: @turn + 1, count, lacked_tool, near: @whereabouts(deed) }
  if @account.add(story) { @notices.push(:did(deed)) }
}

// The place that a story of that deed would name, if she did it where she stands.
fn Walk.whereabouts(self, deed: Deed) -> Feature? {
  claim is_where(deed, result, @lane, @position)

  if deed is not :pecked | :routed | :pocketed | :ate { return none }
  @lane.feature(try @lane.place_near(@position))
}

// For a deed that she can repeat, on the obstacle that has that square.
fn Walk.record_once(edit self, deed: Deed, square: Point) {
  claim if (old self).keeps_count() and is_repeatable(deed, old @lane, square.x) { @keeps_count() }

  band = @lane.band_at(square)
  if @account.done.add((deed, band)) { @record(deed) }
  proof if band.subject == deed.subject {
    touching_adds_one(@lane.bands, old @account.done, @account.done, (deed, band))
  }
}

fn Walk.record_step(edit self, square: Point) {
  claim if @lane.is_banded() { @adds_only(old @account.stories, [:touch]) }
  claim @forgets_nothing(old @account.stories)
  claim every story in @account.stories {
    (old @account.stories).has(story) or story.deed.subject.is_place
  }

  claim if (old self).keeps_count() { @keeps_count() }

  ground = @lane.at(square).ground
  if ground is :shallows | :deeps { @account.met.push_unique(:puddle) }
  if ground is :tunnel { @account.met.push_unique(:molehill) }
  if ground is :shallows and @lane.feature(:puddle).size == 0 { @record_once(:crossed, square) }
  if ground is :mound { @record_once(:delved, square) }
}

// She can't tell one beak from another, so she only ever counts the first.
fn Walk.record_peck(edit self) {
  if not @account.stories.any(story => story.deed is :pecked) { @record(:pecked) }
}

// Just getting by makes a story, so any walk to the inn gives her one for each obstacle. There's no
// way round a lake or a hill, and she hasn't crossed it or gone under it until she's past.
table deed_of_passing(subject: Subject, is_enlarged: Bool) -> Deed? {
  :puddle                    | false => :skirted
  :puddle                    | true  => :crossed
  :hedge                     | _     => :squeezed
  :molehill                  | false => :passed
  :molehill                  | true  => :delved
  :goose or :penny or :apple | _     => none
}

// She has just got beyond that band, for the first time.
fn Walk.record_passing(edit self, passed: Band) {
  proved require @lane.bands.first_where(band => band.east == @position.x) == passed
  claim @adds_only(old @account.stories, [:passing]) and @says_where(old @account.stories)
  claim every deed: Deed {
    is_passing = deed.subject == passed.subject and occasion_of(deed, @lane) is :passing
    gained = if deed is :dodged { count_gained(deed, @lane, @position.x) } else { Int(is_passing) }
    count_told(@account.stories, deed) <= count_told(old @account.stories, deed) + gained
  }

  is_enlarged = @lane.feature(passed.subject).size > 0
  if deed_of_passing(passed.subject, is_enlarged) is some(deed) { @record(deed) }

  // She has outrun all the geese that started there.
  geese = @lane.nests.count(nest => passed.contains(nest))
  if geese > 0 { @record(:dodged, geese) }
}
