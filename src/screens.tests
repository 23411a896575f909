// Draws screens for the tests. Use `press` or `look` for anything that a game can get to, and
// `of_walk` or `of_inn` for a walk or an evening that a test has made up.
import extra/term_ui as ui
import ./game { Game }
import ./lane { Direction }
import ./tale { Tale }
import ./tavern { Evening }
import ./tavern_view
import ./things { Story, Subject }
import ./view { App }
import ./walk { Walk }
import ./walk_view

pub data Screen { text: Text, has_quit: Bool }

// Its words, with one space between them, however the lines are broken.
pub fn Screen.prose(self) -> Text { @text.words().list().join(" ") }

pub fn Screen.says(self, words: Str) -> Bool { @prose().contains(words) }

// The two characters of the square that's so far that way from her.
pub fn Screen.glyph(self, way: Direction, squares: Int) -> Text {
  lines = @text.lines()
  row = lines.find_where(line => line.has('@')) else panic("she's in view")
  column = lines[row].find_or_end('@') + 2 * squares * way.dx
  if column < 0 { return "  " }
  lines[row + squares * way.dy].pad_end(column + 2)[column..column + 2]
}

// Whether there's a warning on the square that's that way from her, or else on her own.
pub fn Screen.warns(self, way: Direction? = none) -> Bool {
  @glyph(way else :east, Int(way is not none)).ends_with("!")
}

// The text without its spaces, since a narrow column breaks words too.
pub fn letters(text: Str) -> Text { text.words().list().join("") }

const usual_size = (80, 24)

// Types those keys into a view, and returns what it then shows.
pub fn render(keys: Str, size: (Int, Int), show: fn(edit ui.ViewProvider)) -> Screen {
  var session = ui.Session.new(size)
  session.send_keys(keys, uses_alt: false)
  frame = session.render(show)
  Screen { text: frame.text(), has_quit: session.has_quit() }
}

pub fn press(edit app: App, keys: Str, size: (Int, Int) = usual_size) -> Screen {
  render(keys, size, (edit provider) => with ui.View = edit provider { view.show(edit app) })
}

// The screen as it stands, or with the chain of that thing open.
pub fn look(state: Game, size: (Int, Int) = usual_size, chain_of: Subject? = none) -> Screen {
  chain_page = state.tale.threads.find_where(thread => thread.subject() == chain_of)
  var app = App { game: state, chain_page }
  press(edit app, "", size)
}

// That walk, drawn as if it were the stroll.
pub fn of_walk(trip: Walk) -> Screen {
  render("", usual_size, (edit provider) => with ui.View = edit provider {
    _ = walk_view.show(Game.new(1), trip)
  })
}

// The inn after those keys, on an evening when that's what she has to tell.
pub fn of_inn(tale: Tale, happened: [Story], keys: Str, size: (Int, Int) = usual_size) -> Screen {
  var evening = Evening.new(happened)
  render(keys, size, (edit provider) => with ui.View = edit provider {
    match tavern_view.show(tale, evening) {
      some(:tell(choice)) => evening.tell(choice)
      some(:answer(choice)) => evening.answer_with(choice, tale.features())
      some(:take_back) => evening.take_back()
      else => {}
    }
  })
}
