// An evening at the inn, at which she tells one thing to each of three listeners, and may then tell
// the landlady where one of them happened.
import ./things { Feature, Story, Subject }

pub table Listener | title: Str     | habit: Str {
  hob              | "Big Hob"      | "size"
  meg              | "Tally Meg"    | "number"
  grimm            | "Sexton Grimm" | "danger"
}

pub data Telling { listener: Listener, story: Story }

pub type Evening {
  pub readonly happened: List<Story>,
  pub readonly told: List<Telling>,
  // The story that she has answered the landlady with.
  pub readonly answer: Story? = none,
}
  // She tells only what happened.
  claim every telling in @told { @happened.has(telling.story) }

  // The three listeners take one turn each.
  claim @told.size <= 3
  claim every turn, telling in @told { Int(telling.listener) == turn }

  // No two of them hear about the same thing.
  claim every i in 0..@told.size {
    every j in 0..i { @told[i].story.deed.subject != @told[j].story.deed.subject }
  }

  // The landlady comes last, and hears one of the same three stories.
  claim if @answer is some(story) {
    @told.size == 3 and @told.any(telling => telling.story == story) and story.near is not none
  }

pub fn Evening.new(take happened: List<Story>) -> Evening { Evening { happened, told: [] } }

// Whose turn it is to listen, or none once they've all heard something.
pub fn Evening.next_listener(self) -> Listener? {
  claim (result is none) == (@told.size == 3)

  Listener.all.get(@told.size)
}

pub fn Evening.telling_about(self, subject: Subject) -> Telling? {
  @told.first_where(telling => telling.story.subject() == subject)
}

// Tells the story at that position to the next listener. It does nothing if there's no such story,
// if it's been told already, or if nobody is left to listen.
pub fn Evening.tell(edit self, choice: Int) {
  claim @happened == old @happened
  claim if (old @told).size < 3
      and @happened.get(choice) is some(chosen)
      and not (old @told).any(telling => telling.story.deed.subject == chosen.deed.subject) {
    @told.size == (old @told).size + 1 and @told[@told.size - 1].story == chosen
  } else {
    @told == old @told
  }

  listener = @next_listener() else return
  story = @happened.get(choice) else return
  if @telling_about(story.subject()) is none { @told.push(Telling { listener, story }) }
}

// Whether the landlady asks where that happened. `features` is the tale as the evening began.
pub fn Evening.is_asked_about(self, story: Story, features: [Feature]) -> Bool {
  place = story.near?.subject else return false
  is_enlarged_tonight = @telling_about(place)?.listener == :hob
  @told.size == 3
    and @told.any(telling => telling.story == story)
    and features.any(thing => thing.subject == place and (thing.size > 0 or is_enlarged_tonight))
    and not features.any(thing => thing.subject == story.subject() and thing.home == place)
}

// Answers the landlady with the story at that position, if she's asking about it.
pub fn Evening.answer_with(edit self, choice: Int, features: [Feature]) {
  claim @happened == old @happened and @told == old @told
  claim if old @answer is none
      and @happened.get(choice) is some(chosen)
      and @is_asked_about(chosen, features) {
    @answer == chosen
  } else {
    @answer == old @answer
  }

  story = @happened.get(choice) else return
  if @answer is none and @is_asked_about(story, features) { @answer = story }
}

pub fn Evening.take_back(edit self) {
  claim @happened == old @happened and @answer is none
  claim @told
    == if old @answer is none { (old @told)[..max(old @told.size - 1, 0)] } else { old @told }

  if @answer is none { _ = @told.pop() } else { @answer = none }
}
