// What things are called as they grow, and the sentences that tell of them.
import ./tale { Link, Tale, Thread }
import ./tavern { Evening, Listener }
import ./things { Deed, Feature, Story, Subject, round_count }

// Each of these tables has an entry for each level, from the truth upward.
table singular_nouns(subject: Subject) -> [Str; 6] {
  :puddle   => ["puddle", "lake", "gulf", "sea", "ocean", "world-wide flood"]
  :goose    => ["goose", "pony-sized goose", "cart-sized goose", "barn-sized goose", "church-sized goose", "county-sized goose"]
  :hedge    => ["hedge", "thicket", "wood", "forest", "wildwood", "endless jungle"]
  :molehill => ["molehill", "hill", "crag", "mountain", "mountain range", "moon-scraping peak"]
  :penny    => ["penny", "gold crown", "gold plate", "gold shield", "gold cartwheel", "gold moon"]
  :apple    => ["apple", "pumpkin-sized apple", "barrel-sized apple", "haystack-sized apple", "house-sized apple", "sun-sized apple"]
}

table adjectives(subject: Subject) -> [Str; 6] {
  :puddle   => ["", "choppy", "raging", "boiling", "shark-ridden", "ship-swallowing"]
  :goose    => ["cross", "vicious", "fanged", "fire-breathing", "knight-eating", "doom-bringing"]
  :hedge    => ["", "thorny", "lashing", "venomous", "strangling", "man-eating"]
  :molehill => ["", "crumbling", "quaking", "smoking", "erupting", "hell-spewing"]
  :penny    => ["", "unlucky", "booby-trapped", "cursed", "haunted", "king-slaying"]
  :apple    => ["", "waspy", "hornet-ridden", "adder-guarded", "bewitched", "forbidden"]
}

// What gets her past an obstacle. It grows with the obstacle's size, since whoever makes a puddle a
// lake has to say how she got over it.
table means(subject: Subject) -> [Str; 6]? {
  :puddle          => ["spoon", "oar", "barge sweep", "galley oar", "mast-long oar", "world-tree oar"]
  :goose           => ["twig", "cudgel", "quarterstaff", "lance", "battering ram", "uprooted oak"]
  :hedge           => ["scissors", "shears", "billhook", "scythe", "felling axe", "giant's axe"]
  :molehill        => ["mole hole", "burrow", "tunnel", "mine", "labyrinth", "underworld"]
  :penny or :apple => none
}

pub fn means_name(feature: Feature) -> Text? {
  names = try means(feature.subject)
  names[feature.size]
}

fn plural(noun: Str) -> Text {
  if noun.strip_suffix("goose") is some(stem) { return "{stem}geese" }
  if noun.strip_suffix("penny") is some(stem) { return "{stem}pennies" }
  "{noun}s"
}

// One of them, with no article: "raging lake".
pub fn name(feature: Feature) -> Text {
  adjective = adjectives(feature.subject)[feature.danger]
  noun = singular_nouns(feature.subject)[feature.size]
  if adjective.is_empty() { noun } else { "{adjective} {noun}" }
}

fn numeral(count: Size) -> Text {
  [
    "one", "two", "three", "four", "five", "six", "seven", "eight", "nine", "ten", "eleven",
    "twelve",
  ][count - 1]
}

// All of them: "a puddle", or "three raging lakes".
pub fn phrase(feature: Feature) -> Text {
  each_one = name(feature)
  amount = numeral(feature.count())
  if feature.number > 0 { return "{amount} {plural(each_one)}" }
  if feature.subject is :goose { return "{amount} {each_one}" }
  if "aeiou".has(each_one[0]) { "an {each_one}" } else { "a {each_one}" }
}

// Each sentence names the tool or route, so that it's in the facts before it grows. That part comes
// second, and can be left out.
table wording(deed: Deed, is_enlarged: Bool) -> (Str, Str) {
  :skirted  | false => ("She stepped round THING", ", and kept her MEANS dry")
  :skirted  | true  => ("She charted THING", ", and sounded the depths with her MEANS")
  :crossed  | false => ("She splashed through THING", ", and got her MEANS wet")
  :crossed  | true  => ("She rowed across THING", " with her MEANS")
  :dodged   | false => ("She hurried past THING", ", clutching her MEANS")
  :dodged   | true  => ("She outran THING", ", with her MEANS in hand")
  :pecked   | false => ("She was pecked by THING", ", in spite of her MEANS")
  :pecked   | true  => ("She was mauled by THING", ", and no MEANS saved her")
  :routed   | false => ("She shooed THING", " with her MEANS")
  :routed   | true  => ("She vanquished THING", " with her MEANS")
  :squeezed | false => ("She squeezed through THING", ", with no help from her MEANS")
  :squeezed | true  => ("She forced a way through THING", " with her MEANS")
  :cut      | false => ("She snipped at THING", " with her MEANS")
  :cut      | true  => ("She felled THING", " with her MEANS")
  :passed   | false => ("She passed THING", ", and kept out of the MEANS")
  :passed   | true  => ("She strode over THING", ", scorning the MEANS")
  :delved   | false => ("She trod on THING", ", and put her foot down the MEANS")
  :delved   | true  => ("She went under THING", " by way of the MEANS")
  :pocketed | false => ("She picked up THING", "")
  :pocketed | true  => ("She carried off THING", "")
  :ate      | false => ("She ate THING", "")
  :ate      | true  => ("She devoured THING", "")
}

fn filled_in(deed: Deed, thing: Str, feature: Feature, lacked_tool: Bool) -> Text {
  (action, by_means) = wording(deed, feature.size > 0)
  pattern = if lacked_tool { "{action}." } else { "{action}{by_means}." }
  told = pattern.replace("THING", thing)
  if means_name(feature) is some(tool) { told.replace("MEANS", tool) } else { told }
}

// A deed as done to all of the thing as it now stands. Any tool that it names is the grown one.
pub fn sentence(deed: Deed, feature: Feature, lacked_tool: Bool = false) -> Text {
  filled_in(deed, phrase(feature), feature, lacked_tool)
}

// A story in her own words, given the thing as it stood on that walk.
pub fn account(story: Story, feature: Feature) -> Text {
  require 1 <= story.count <= feature.count()
  proved require story.fits(feature)

  share = if story.count < feature.count() { "{numeral(story.count)} of " } else { "" }
  told = filled_in(story.deed, "{share}{phrase(feature)}", feature, story.lacked_tool)
  told + whereabouts(story)
}

// She was near just one of the place, however many there were.
fn whereabouts(story: Story) -> Text {
  place = story.near else return ""
  which = if story.count > 1 { "The last" } else { "That" }
  " {which} was near {phrase(Feature { ..place, number: 0 })}."
}

pub fn fact(thread: Thread) -> Text {
  told = sentence(thread.fact.deed, thread.feature_after(0), thread.fact.lacked_tool)
  told + whereabouts(thread.fact)
}

// However a thing has been told, its fact reads the same.
pub proof fn tellings_leave_the_fact(thread: Thread) {
  claim fact(thread) == fact(Thread { fact: thread.fact, links: [] })
}

// Where a thing is that has that home: "deep under three crags".
pub fn inside(home: Feature) -> Text {
  match home.subject {
    :puddle => "in the middle of {phrase(home)}"
    :hedge => "in the heart of {phrase(home)}"
    :molehill => "deep under {phrase(home)}"
    :goose | :penny | :apple => panic("only a place can be a home")
  }
}

// The tavern goes by the last thing that she told it. It adds no tool to what she has never told.
pub fn legend(tale: Tale, thread: Thread) -> Text {
  story = thread.links.last()?.story else thread.fact
  told = sentence(story.deed, thread.feature(), story.lacked_tool and thread.links.is_empty())
  home = thread.feature().home else return told
  "{told.trim_suffix(".")}, {inside(tale.thread(home).feature())}."
}

pub fn landladys_cry(home: Feature) -> Text { "Near? It was {inside(home)}!" }

// How a listener passes a thing on, given what they've made of it.
pub fn outcry(listener: Listener, said: Feature) -> Text {
  match listener {
    :hob => match means_name(said) {
      some(tool) => "Bigger! It was {phrase(said)}, and you should have seen the {tool}!"
      none => "Bigger! It was {phrase(said)}!"
    }
    :meg => "More! I counted {phrase(said)}!"
    :grimm => "Worse! It was {phrase(said)}, mark my words."
  }
}

// What the listener of that link heard from her.
fn heard(thread: Thread, at: Size) -> Text {
  proved require thread.has_fitting_links()

  account(thread.links[at].story, thread.feature_after(at))
}

// An evening's link has her account of the thing as it stood that evening, and no later evening
// changes a word of it.
pub proof fn listeners_hear_her_own_words(thread: Thread, evening: Evening, round: Size, at: Size) {
  require thread.links.size < round_count, thread.can_take(evening)

  spec later = thread.retold(evening, round)
  claim if evening.telling_about(thread.subject()) is some(telling) {
    heard(later, thread.links.size) == account(telling.story, thread.feature())
  }

  claim if at < thread.links.size { heard(later, at) == heard(thread, at) }
}

// Who a step of a chain comes from.
pub type Voice = stroll | listener(Listener) | landlady

pub data ChainEntry { voice: Voice, source: Text, words: Text }

spec fn voices_of(link: Link) -> [Voice] {
  if link.new_home() is none {
    [:listener(link.listener)]
  } else {
    [:listener(link.listener), :landlady]
  }
}

pub fn chain(tale: Tale, thread: Thread) -> List<ChainEntry> {
  proved require thread.has_fitting_links()

  // It has the fact, and then every link in order, with the landlady after each that she heard.
  claim result.size > 0 and result[0].words == fact(thread)
  claim result.map(entry => entry.voice)
    == [Voice.stroll] + thread.links.flat_map(link => voices_of(link))

  // So nothing has a home that its chain doesn't show.
  claim thread.feature().home is none or result.any(entry => entry.voice is :landlady)

  var entries: List<ChainEntry> = [
    ChainEntry {
      voice: :stroll,
      source: "The stroll, step {thread.fact.step}:",
      words: fact(thread),
    },
  ]

  for at, link in thread.links {
    entries.push(ChainEntry {
      voice: :listener(link.listener),
      source: "Evening {link.round}. {link.listener.title} heard: {heard(thread, at)}",
      words: "\"{outcry(link.listener, thread.feature_after(at + 1))}\"",
    })

    home = link.new_home() else continue
    entries.push(ChainEntry {
      voice: :landlady,
      source: "Evening {link.round}. The landlady heard: {heard(thread, at)}",
      words: "\"{landladys_cry(tale.thread(home).feature_on(link.round))}\"",
    })
  }

  entries
}
