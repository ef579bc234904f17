import ./helpers { routine_from, routine_of }
import ./notation

fn shown(edited: Routine?) -> Text { notation.write(edited else return "refused") }

fn after_move(routine: Routine, id: Int, before: Int?) -> Text {
  notation.write(routine.with_move(id, before))
}

// Its cards' ids are their positions, from 0 to 5.
fn sample() -> Routine { routine_of("lower repeat walk left end lift") }

test "a block comes with its end, and an end can't be added alone" {
  expect shown(sample().with_card(3, :repeat)) == "lower repeat walk repeat end left end lift"
  expect shown(sample().with_card(3, :end)) == "refused"
}

test "removing a block keeps what was in it" {
  expect shown(sample().without(1)) == "lower walk left lift"
  expect shown(sample().without(2)) == "lower repeat left end lift"
  expect shown(sample().without(99)) == "refused"
}

test "a block moves whole, but not into itself" {
  expect after_move(sample(), 1, 0) == "repeat walk left end lower lift"
  expect after_move(sample(), 1, none) == "lower lift repeat walk left end"
  expect sample().with_move(1, 3) fails Refusal.inside_itself
}

test "an end moves alone, but not above its beginning" {
  expect after_move(sample(), 4, none) == "lower repeat walk left lift end"
  expect after_move(sample(), 4, 3) == "lower repeat walk end left lift"
  expect sample().with_move(4, 1) fails Refusal.above_its_block
}

test "an inner block's end can't go above its beginning either" {
  expect routine_of("repeat if.hedge.left walk end end")
    .with_move(3, 1) fails Refusal.above_its_block
}

test "an end can't go from one block's side to another's, though the depth is the same" {
  two = routine_of("repeat repeat end end repeat walk end")
  expect two.with_move(2, 5) fails Refusal.overlap
}

test "a card that has gone can't be moved, or moved to" {
  expect sample().with_move(99, 0) fails Refusal.gone
  expect sample().with_move(0, 99) fails Refusal.gone
}

test "only a card with a check can be given another" {
  check = Check { sight: :furrow, look: :right }
  expect shown(routine_of("if.hedge.left end").with_check(0, check)) == "if.furrow.right end"
  expect shown(sample().with_check(1, check)) == "refused"
}

test "a routine has a limit, and ends aren't counted as cards" {
  almost_full = routine_of("walk ".repeat(59))
  expect almost_full.with_card(0, :order(:walk)) is not none
  expect almost_full.with_card(0, :repeat) is none
  expect sample().card_count() == 5
}

test "partners pair up as brackets do" (picks: List<(u8, Card)>) {
  routine = routine_from(picks)
  var open = List<Size>()
  for at, line in routine.lines {
    match line.card {
      :order(_) => expect routine.partner(at) == at
      :end => {
        opener = open.pop() else panic("an end has no beginning")
        expect routine.partner(at) == opener and routine.partner(opener) == at
      }
      else => open.push(at)
    }
  }
}

// The model's routine is a plain list, whose blocks are found with a stack. This gives the position
// of each line's partner, or none if the blocks don't pair up.
fn partners_of(lines: [Line]) -> List<Size>? {
  var open = List<Size>(), partners = List<Size>()
  for at, line in lines {
    partners.push(at)
    if line.card == :end {
      opener = try open.pop()
      (partners[at], partners[opener]) = (opener, at)
    } else if line.card is not :order(_) {
      open.push(at)
    }
  }

  if open.is_empty() { partners } else { none }
}

// `gap` is the position of the line to go above, or the routine's size for the bottom.
fn plainly_moved(lines: [Line], at: Size, gap: Size) -> List<Line> fails Refusal {
  partner = (partners_of(lines) else panic("the blocks don't pair up"))[at]
  last = if lines[at].card == :end { at } else { partner }
  if at <= gap <= last { fail Refusal.inside_itself }
  if lines[at].card == :end and gap <= partner { fail Refusal.above_its_block }

  // An `end` may only pass whole blocks.
  passed = if gap < at { lines[gap..at] } else { lines[last + 1..gap] }
  if lines[at].card == :end and partners_of(passed) is none { fail Refusal.overlap }
  var moved = List<Line>()
  for i in 0..=lines.size {
    if i == gap { moved.extend(lines[at..last + 1]) }
    if i < at or last < i < lines.size { moved.push(lines[i]) }
  }

  moved
}

type Picks = List<(u8, Card)> where it.size <= 10

test "every removal and every move is made or refused as in a plain list" (picks: Picks) {
  routine = routine_from(picks)
  lines = routine.lines
  partners = partners_of(lines) else panic("the blocks don't pair up")
  for at, line in lines {
    var shorter = copy lines
    shorter.remove(max(at, partners[at]))
    if partners[at] != at { shorter.remove(min(at, partners[at])) }
    expect routine.without(line.id)?.lines == shorter

    for gap in 0..=lines.size {
      moved = plainly_moved(lines, at, gap) catch reason {
        _ = routine.with_move(line.id, lines.get(gap)?.id) catch refusal {
          expect refusal == reason
          continue
        }

        panic("the move should have been refused")
      }

      expect routine.with_move(line.id, lines.get(gap)?.id).lines == moved
    }
  }
}
