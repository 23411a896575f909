import ./samples { corridor }

const enlarged = [Feature { subject: :puddle, size: 1 }, Feature { subject: :hedge, size: 1 }]

test "a lane is passable if each tool can be had before it's needed" {
  expect corridor(each("..D", ".-_D", ".o~~D", ".o~s%$D", ".s%o~D"), enlarged).is_passable()
}

test "it isn't if a tool is missing, wrong or on the far side" {
  expect not corridor(each(".~D", ".s~D", ".~oD", ".o~%sD"), enlarged).is_passable()
}

test "it isn't if the door or a prize is walled off" {
  expect not corridor(each("", "...", ".#D", "#.D", ".D#$"), enlarged).is_passable()
}

test "she has her scissors with her until they grow" {
  expect corridor(".%D", [Feature { subject: :hedge, number: 2 }]).is_passable()
  expect not corridor(".%D", enlarged).is_passable()
}
