import ./helpers { routine_from, routine_of }
import ./notation

fn shown(edited: Routine?) -> Text { notation.write(edited else return "refused") }

// Its cards' ids are their positions, from 0 to 5.
fn sample() -> Routine { routine_of("lower repeat walk left end lift") }

test "a block comes with its end, and an end can't be added alone" {
  expect shown(sample().with_card(3, :repeat)) == "lower repeat walk repeat end left end lift"
  expect shown(sample().with_card(3, :end)) == "refused"
}

test "removing a block keeps what was in it" {
  expect shown(sample().without(1)) == "lower walk left lift"
  expect shown(sample().without(2)) == "lower repeat left end lift"
  expect shown(sample().without(99)) == "refused"
}

test "a block moves whole, but not into itself" {
  expect shown(sample().with_move(1, 0)) == "repeat walk left end lower lift"
  expect shown(sample().with_move(1, none)) == "lower lift repeat walk left end"
  expect shown(sample().with_move(1, 3)) == "refused"
}

test "an end moves alone, but not above its beginning" {
  expect shown(sample().with_move(4, none)) == "lower repeat walk left lift end"
  expect shown(sample().with_move(4, 3)) == "lower repeat walk end left lift"
  expect shown(sample().with_move(4, 1)) == "refused"
}

test "only a card with a check can be given another" {
  check = Check { ground: :furrow, look: :right }
  expect shown(routine_of("if.hedge.left end").with_check(0, check)) == "if.furrow.right end"
  expect shown(sample().with_check(1, check)) == "refused"
}

test "a routine has a limit, and ends aren't counted as cards" {
  almost_full = routine_of("walk ".repeat(59))
  expect almost_full.with_card(0, :order(:walk)) is not none
  expect almost_full.with_card(0, :repeat) is none
  expect sample().card_count() == 5
}

test "partners pair up as brackets do" (picks: List<(u8, Card)>) {
  routine = routine_from(picks)
  var open = List<Size>()
  for at, line in routine.lines {
    match line.card {
      :order(_) => expect routine.partner(at) == at
      :end => {
        opener = open.pop() else panic("an end has no beginning")
        expect routine.partner(at) == opener and routine.partner(opener) == at
      }
      else => open.push(at)
    }
  }
}
