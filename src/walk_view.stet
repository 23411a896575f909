// The screen during a walk.
import extra/term_ui as ui
import extra/tui { Key, Run, Style }
import ./game { Command, Game }
import ./lane { Direction }
import ./scenery
import ./styles
import ./things { Subject, round_count }
import ./throwing { Refusal }
import ./walk { Notice, Walk }
import ./words

table keys_for(direction: Direction) -> [Key; 3] {
  :north => [:up, :char('k'), :char('w')]
  :south => [:down, :char('j'), :char('s')]
  :west  => [:left, :char('h'), :char('a')]
  :east  => [:right, :char('l'), :char('d')]
}

// Returns the command for the key that was pressed, if there is one.
pub fn show(state: Game, trip: Walk) -> Command? {
  proved require trip.has_fitting_stories()

  status_line(state, trip)
  ui.label(pack(trip), style: styles.aside)
  ui.canvas((edit frame) => scenery.draw(edit frame, trip))
  ui.column(height: :fixed(5), padding: (1, 0), () => {
    ui.label("")
    if trip.has_fallen() { protest() } else { latest_story(trip) }
    ui.styled_text(announcements(trip))
  })

  action_keys = if trip.has_fallen() {
    "Enter walk it again"
  } else {
    "arrows move, cut, strike   Space wait   t throw"
  }

  chain_key = if state.is_stroll() { "" } else { "   c who says so?" }
  ui.label(" {action_keys}{chain_key}   q quit", style: styles.aside)
  read_key()
}

fn read_key() -> Command? {
  var command: Command? = none
  for direction in Direction.all {
    for key in keys_for(direction) {
      if ui.is_pressed(key) { command = :go(direction) }
    }
  }

  if ui.is_pressed(:char(' ')) { command = :wait }
  if ui.is_pressed(:char('t')) { command = :throw }
  command
}

fn status_line(state: Game, trip: Walk) {
  title = if state.is_stroll() { "The stroll" } else { "Tale {state.tale.rounds} of {round_count}" }
  hearts = if 1 <= trip.hearts <= 12 { "♥ ".repeat(trip.hearts) } else { "♥ x {trip.hearts}" }
  ui.row(gap: 3, padding: (1, 0), () => {
    ui.label(title, style: styles.heading)
    ui.label(hearts, style: styles.alarm)
    ui.spacer()
    ui.label("Renown {state.renown_with(trip)}")
  })
}

fn tool_name(trip: Walk, tool: Subject) -> Text {
  words.means_name(trip.lane.feature(tool)) else panic("every tool has a name")
}

fn pack(trip: Walk) -> Text {
  names = trip.tools.map(tool => tool_name(trip, tool))
  if names.is_empty() { " She is empty-handed." } else { " She has her {names.join(", ")}." }
}

fn latest_story(trip: Walk) {
  proved require trip.has_fitting_stories()

  if trip.account.stories.max_by(story => story.step) is some(latest) {
    ui.text(words.account(latest, trip.lane.feature(latest.subject())))
  } else {
    ui.text("She is the @. The inn's door, >>, is to the east. Don't end a move on a red !.")
  }
}

fn protest() {
  ui.text(
    "She falls. \"That's not how it went!\" roars the tavern. They'll grant her one more heart, and less of the renown.",
    style: styles.heading,
  )
}

table excuse(refusal: Refusal) -> Str {
  :empty_handed => "She has nothing to throw."
  :no_target    => "No goose is in a clear line, two to five squares away."
  :no_room      => "There's nowhere for it to drop."
  :out_of_reach => "She might never get it back."
}

// One turn can make several stories, but nothing is said twice.
fn announcements(trip: Walk) -> List<Run> {
  var said = List<Run>()
  for notice in trip.notices { said.push_unique(announcement(trip, notice)) }
  said
}

fn announcement(trip: Walk, notice: Notice) -> Run {
  text: Text = match notice {
    :did(_) => "That's worth telling."
    :found_tool(tool) => "She takes up her {tool_name(trip, tool)}."
    :lacks_tool(tool, is_on_this_side) if is_on_this_side =>
      "She needs her {tool_name(trip, tool)}, back on this side."
    :lacks_tool(tool, _) => "She needs her {tool_name(trip, tool)}."
    :hurt_by(source) => "The {words.name(trip.lane.feature(source))} gets her!"
    :struck(left) => "Thwack! {left.with_noun("more blow", "more blows")} should do it."
    :goose_fled => "The goose flees."
    :threw(tool) => "She throws her {tool_name(trip, tool)}. The goose reels."
    :cannot_throw(refusal) => excuse(refusal)
  }

  Run {
    text: "{text} ",
    style: if notice is :hurt_by(_) { styles.alarm } else { Style { color: :cyan } },
  }
}
