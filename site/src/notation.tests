import ./helpers { routine_from, routine_of }

test "a routine reads back as it was written" (picks: List<(u8, Card)>) {
  routine = routine_from(picks)
  expect routine_of(write(routine)).lines.map(it => it.card) == routine.lines.map(it => it.card)
}

test "a check names its ground and its direction" {
  expect read_card("if.no.hedge.ahead_left")
    == Card.when(Check { sight: :hedge, look: :ahead_left, is_negated: true })
}

test "a puddle is written like any ground" {
  expect read_card("if.puddle.ahead") == Card.when(Check { sight: :puddle, look: :ahead })
  expect read_card("until.no.puddle.ahead_right")
    == Card.until(Check { sight: :puddle, look: :ahead_right, is_negated: true })
}

test "faulty text is refused" {
  expect read(each("gallop", "walk.on", "repeat walk", "end repeat")) is none
  expect read(each("until.grass end", "if.cow.left end", "if.hedge.far_ahead end")) is none
}
