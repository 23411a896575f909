// The end of the game: the legend, set beside the facts.
import extra/tui
import ./tale { Tale }
import ./words

table reputation(renown: Size) -> Str {
  0..=79    => "They'll talk of her until closing time."
  80..=139  => "They'll talk of her all winter."
  140..=219 => "They sing of her three parishes away."
  220..=319 => "They've renamed the inn after her."
  else      => "Scholars now doubt that she ever existed."
}

pub fn verdict(renown: Size) -> Text { "Renown {renown}. {reputation(renown)}" }

// Two columns and their divider fit in 80, with margins and a scroll bar.
const column_width = 37

fn wrapped(text: Str) -> List<Text> {
  tui.wrap([tui.Run { text }], column_width).map(row => row.map(run => run.text).join(""))
}

// One line of the page. `fact` is padded to the width of its column.
pub data Line { fact: Text, legend: Text }

fn side_by_side(fact: Str, legend: Str) -> List<Line> {
  var left = wrapped(fact), right = wrapped(legend)
  left.grow_to(right.size, "")
  right.grow_to(left.size, "")
  List.filled_by(left.size, at => Line {
    fact: left[at].trim_end().pad_end(column_width),
    legend: right[at],
  })
}

pub fn lines(story: Tale) -> List<Line> {
  var page = side_by_side("WHAT HAPPENED", "THE LEGEND")
  for thread in story.threads {
    page.push(Line { fact: " ".repeat(column_width), legend: "" })
    page += side_by_side(words.fact(thread), words.legend(thread))
  }

  page
}

// The whole page as plain text.
pub fn broadsheet(story: Tale, renown: Size) -> Text {
  var text = "IT GROWS IN THE TELLING\n\n"
  for line in lines(story) {
    row = "{line.fact} | {line.legend}"
    text.add("{row.trim_end()}\n")
  }

  "{text}\n{verdict(renown)}"
}
