// The end of the game: the legend, set beside the facts.
import extra/tui
import ./tale { Tale }
import ./words

table reputation(renown: Size) -> Str {
  0..=79    => "They'll talk of her until closing time."
  80..=139  => "They'll talk of her all winter."
  140..=219 => "They sing of her three parishes away."
  220..=319 => "They've renamed the inn after her."
  else      => "Scholars now doubt that she ever existed."
}

pub fn verdict(renown: Size) -> Text { "Renown {renown}. {reputation(renown)}" }

pub const divider = " | "

// Two columns of this width and their divider fit in 80, with margins and a scroll bar.
const widest_column = 37

// The widest that each column can be on a page with that much room.
pub fn column_width(room: Size) -> Size { ((room - divider.size) / 2).clamp(1, widest_column) }

fn wrapped(text: Str, width: Size) -> List<Text> {
  rows = tui.wrap([tui.Run { text }], width)
  rows.map(row => Text(row.map(run => run.text).join("").trim_end()))
}

// One line of the page. `fact` is padded to the width of its column.
pub data Line { fact: Text, legend: Text }

fn side_by_side(fact: Str, legend: Str, width: Size) -> List<Line> {
  var left = wrapped(fact, width), right = wrapped(legend, width)
  left.grow_to(right.size, "")
  right.grow_to(left.size, "")
  List.filled_by(left.size, at => Line { fact: left[at].pad_end(width), legend: right[at] })
}

pub fn lines(tale: Tale, width: Size = widest_column) -> List<Line> {
  var page = side_by_side("WHAT HAPPENED", "THE LEGEND", width)
  for thread in tale.threads {
    page.push(Line { fact: " ".repeat(width), legend: "" })
    page += side_by_side(words.fact(thread), words.legend(tale, thread), width)
  }

  page
}

// The whole page as plain text.
pub fn broadsheet(tale: Tale, renown: Size) -> Text {
  var text = "IT GROWS IN THE TELLING\n\n"
  for line in lines(tale) {
    row = "{line.fact}{divider}{line.legend}"
    text.add("{row.trim_end()}\n")
  }

  "{text}\n{verdict(renown)}"
}
