import ./lane { gate }
import ./samples { corridor }

// Whether she's sure to get from the gate to the penny.
fn reaches_penny(marks: Str, tools: [Subject], verge: u8 = '#') -> Bool {
  penny = Point { x: marks.find_or_end('$'), y: gate.y }
  is_sure_to_reach(corridor(marks, [], verge), gate, tools, penny)
}

test "water and hedges stop her, unless she has their tool or can go round" {
  (marks, tool) = each((".~$", Subject.puddle), (".%$", :hedge))
  expect not reaches_penny(marks, [:goose])
  expect reaches_penny(marks, [tool]) and reaches_penny(marks, [], '.')
}

test "she can use a tool that she finds on the way, but not one on the far side" {
  expect reaches_penny(each(".o~$", ".s%o~$"), [])
  expect not reaches_penny(each(".~o$", ".o~%s$"), [])
}

test "she can't go through rock, or past the door" {
  expect not reaches_penny(each(".#$", ".D$"), Subject.all)
}

test "afloat with no oar, she has to be able to get there from every shore" {
  expect reaches_penny("~.$", [], '~') and not reaches_penny("~~$", [], '~')

  var by_islet = corridor("~.$", [], '~')
  by_islet.set_ground(gate.toward(:north), :grass)
  expect not is_sure_to_reach(by_islet, gate, [], gate.toward(:east))
}
