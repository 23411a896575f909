// The tale: each fact of the stroll, with the chain of tellings that it has been through.
//
// A feature's size and home aren't stored. They're worked out from the chain, so nothing can be
// exaggerated without a link that says who did it.
import ./tavern { Evening, Listener }
import ./things { Feature, Story, Subject, round_count }

// On the evening of that round, she told the listener about a story of the walk just before it.
// `is_answer` says that she told the landlady too.
pub data Link { round: Size, listener: Listener, story: Story, is_answer: Bool }

// Where the landlady put the thing that evening. She always turns near into in.
pub fn Link.new_home(self) -> Subject? {
  if @is_answer { @story.near?.subject } else { none }
}

pub data Thread { fact: Story, links: List<Link> } where links.size <= round_count

pub fn Thread.subject(self) -> Subject { @fact.deed.subject }

// The thing as it stood after the first `link_count` links.
pub fn Thread.feature_after(self, link_count: Size) -> Feature {
  require link_count <= @links.size

  links = @links[..link_count]
  Feature {
    subject: @subject(),
    size: links.count(link => link.listener is :hob),
    number: links.count(link => link.listener is :meg),
    danger: links.count(link => link.listener is :grimm),
    home: links.last_where(link => link.is_answer)?.new_home(),
  }
}

pub fn Thread.feature(self) -> Feature { @feature_after(@links.size) }

// The thing as it stood at the end of that round's evening.
pub fn Thread.feature_on(self, round: Size) -> Feature {
  @feature_after(@links.count(link => link.round <= round))
}

// So the landlady's cry, which names a place as it stood that evening, never changes.
pub proof fn later_evenings_leave_the_past(
  thread: Thread,
  evening: Evening,
  round: Size,
  past: Size,
) {
  require thread.links.size < round_count, past < round
  claim thread.retold(evening, round).feature_on(past) == thread.feature_on(past)
}

// Each link's story fits the thing as it stood on the walk that she told of.
pub spec fn Thread.has_fitting_links(self) -> Bool {
  every at, link in @links { link.story.fits(@feature_after(at)) }
}

// Whatever the thing, the round or the chain so far, a link adds one level of its listener's kind.
pub proof fn listeners_keep_their_habits(thread: Thread, at: Size) {
  require at < thread.links.size

  spec heard = thread.feature_after(at)
  spec said = thread.feature_after(at + 1)
  spec gain = (said.size - heard.size, said.number - heard.number, said.danger - heard.danger)
  claim said.subject == heard.subject
  claim match thread.links[at].listener {
    :hob => gain == (1, 0, 0)
    :meg => gain == (0, 1, 0)
    :grimm => gain == (0, 0, 1)
  }
}

// A thing starts with no home. Only an answer moves it, and only to where that story was near.
pub proof fn only_an_answer_gives_a_home(thread: Thread, at: Size) {
  require at < thread.links.size

  spec link = thread.links[at]
  claim thread.feature_after(0).home is none
  claim thread.feature_after(at + 1).home
    == if link.is_answer { link.story.near?.subject } else { thread.feature_after(at).home }
}

pub type Tale { pub readonly threads: List<Thread>, pub readonly rounds: Size }
  claim @rounds <= round_count
  claim every thread in @threads { thread.links.size <= @rounds }
  claim @threads.all_distinct(thread => thread.fact.deed.subject)
  claim every thread in @threads { thread.has_fitting_links() }

  // A chain never wanders off to another thing.
  claim every thread in @threads {
    every link in thread.links { link.story.deed.subject == thread.fact.deed.subject }
  }

  // Its links are from evenings that have been, in order, and no two are from the same one.
  claim every thread in @threads {
    every at, link in thread.links {
      1 <= link.round <= @rounds and (at == 0 or thread.links[at - 1].round < link.round)
    }
  }

  // Only a goose or a prize has a home, and that's a place that has been told for size.
  claim things.has_sound_homes(@threads.map(thread => thread.feature()))

  // Tally Meg hears of just one thing in an evening, so any home has room for all the prizes.
  claim things.has_few_prizes(@threads.map(thread => thread.feature()), @rounds)

  // So does Sexton Grimm, so a penny and an apple that touch can take turns to strike.
  claim things.has_few_dangers(@threads.map(thread => thread.feature()), @rounds)

pub fn Tale.new(facts: [Story]) -> Tale {
  proved require facts.all_distinct(fact => fact.deed.subject)

  claim result.rounds == 0 and result.threads.size == facts.size
  claim every at, thread in result.threads { thread.fact == facts[at] and thread.links.is_empty() }

  Tale { threads: facts.map(fact => Thread { fact, links: [] }), rounds: 0 }
}

pub fn Tale.features(self) -> List<Feature> { @threads.map(thread => thread.feature()) }

pub fn Tale.thread(self, subject: Subject) -> Thread {
  @threads.first_where(thread => thread.subject() == subject)
    else panic("she can only meet what's in the tale")
}

// Each of those stories fits a thing as this tale has it.
pub spec fn Tale.allows(self, stories: [Story]) -> Bool {
  every story in stories { @threads.any(thread => story.fits(thread.feature())) }
}

// If she has answered the landlady, it's with a story that she was asked about.
pub spec fn Tale.allows_answer(self, evening: Evening) -> Bool {
  if evening.answer is some(story) { evening.is_asked_about(story, @features()) }
}

// Passes what she told that evening around the tavern.
pub fn Tale.retell(edit self, evening: Evening) {
  require @rounds < round_count
  proved require evening.told.size == 3 and @allows(evening.happened) and @allows_answer(evening)

  claim @is_retelling(old self, evening)

  round = @rounds + 1
  @threads = @threads.map(thread => thread.retold(evening, round))
  @rounds = round
  proof tale_stays_sound(
    (old @threads).map(thread => thread.feature()),
    @threads.map(thread => thread.feature()),
    evening,
    old @rounds,
  )
}

// This is the earlier tale one round later, with a link for each thing that she told that evening.
pub spec fn Tale.is_retelling(self, earlier: Tale, evening: Evening) -> Bool {
  @rounds == earlier.rounds + 1
    and @threads.size == earlier.threads.size
    and every at, thread in @threads { follows(earlier.threads[at], thread, evening, @rounds) }
}

pub fn Thread.retold(self, evening: Evening, round: Size) -> Thread {
  claim follows(self, result, evening, round)
  claim if @can_take(evening) { result.has_fitting_links() }
  claim is_stretched(@feature(), result.feature(), evening)

  telling = evening.telling_about(@subject()) else return self
  link = Link {
    round,
    listener: telling.listener,
    story: telling.story,
    is_answer: evening.answer == telling.story,
  }

  Thread { fact: @fact, links: @links + [link] }
}

// Its links fit, and so does anything that she told about it that evening.
pub spec fn Thread.can_take(self, evening: Evening) -> Bool {
  @has_fitting_links() and every telling in evening.told {
    telling.story.deed.subject != @fact.deed.subject or telling.story.fits(@feature())
  }
}

// The fact and the old links stay, and there's one new link exactly if she told about this thing.
spec fn follows(before: Thread, after: Thread, evening: Evening, round: Int) -> Bool {
  if not evening.told.any(telling => telling.story.deed.subject == before.fact.deed.subject) {
    return after == before
  }

  after.fact == before.fact
    and after.links.size == before.links.size + 1
    and after.links[..before.links.size] == before.links
    and after.links.last() is some(link)
    and link.round == round
    and link.is_answer == (evening.answer == link.story)
    and link.story.deed.subject == before.fact.deed.subject
    and evening.told.any(
      telling => telling.listener == link.listener and telling.story == link.story
    )
}

// What that evening makes of a thing.
spec fn is_stretched(before: Feature, after: Feature, evening: Evening) -> Bool {
  opaque
  listener = evening.telling_about(before.subject)?.listener
  after.subject == before.subject
    and after.size == before.size + Int(listener == :hob)
    and after.number == before.number + Int(listener == :meg)
    and after.danger == before.danger + Int(listener == :grimm)
    and after.home
      == if evening.answer is some(story) and story.subject() == before.subject {
        story.near?.subject
      } else {
        before.home
      }
}

proof fn tale_stays_sound(before: [Feature], after: [Feature], evening: Evening, rounds: Int) {
  require after.size == before.size,
    before.size <= 1 << 48,
    every at, thing in after { is_stretched(before[at], thing, evening) }
  require if evening.answer is some(story) { evening.is_asked_about(story, before) }
  require things.has_sound_homes(before), things.has_few_prizes(before, rounds)
  require things.has_few_dangers(before, rounds)
  claim things.has_sound_homes(after) and things.has_few_prizes(after, rounds + 1)
  claim things.has_few_dangers(after, rounds + 1)
}
