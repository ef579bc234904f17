// A routine is a column of cards. A card that opens a block holds the cards down to its `end`.
import json { Json }
import ./ox { Check, Order }

must only panic explicitly

pub const max_lines = 60

pub type Card = order(Order) | until(Check) | when(Check) | repeat | end

// How many blocks a card opens, where closing one counts as minus one.
pub fn Card.nesting(self) -> Int {
  match self {
    :until(_) | :when(_) | :repeat => 1
    :end => -1
    :order(_) => 0
  }
}

pub fn Card.check(self) -> Check? {
  match self {
    :until(check) | :when(check) => check
    else => none
  }
}

// A card keeps its id wherever it's moved.
pub data Line { key id: Int, card: Card }

fn open_blocks(lines: [Line]) -> Int { lines.sum(line => line.card.nesting()) }

pub type Routine { pub readonly lines: List<Line> }
  claim @lines.size <= max_lines
  // allow(slow-guard): a routine is short.
  claim every later in 0..@lines.size {
    every earlier in 0..later { @lines[earlier].id != @lines[later].id }
  }
  // No block ends before it has begun, and every block ends.
  // allow(slow-guard): a routine is short.
  claim every at in 0..@lines.size { open_blocks(@lines[..at]) >= 0 }
  claim open_blocks(@lines) == 0

pub Routine is Json

pub fn Routine.empty() -> Routine { Routine { lines: [] } }

// Every edit proposes new lines, and this decides whether they make a routine.
pub fn Routine.of(take lines: List<Line>) -> Routine? {
  claim if result is some(routine) { routine.lines == lines }
  claim (result is not none) == is_routine(lines)

  if lines.size > max_lines or open_blocks(lines) != 0 { return none }
  for at, line in lines {
    if open_blocks(lines[..at]) < 0 or lines[..at].any(other => other.id == line.id) { return none }
  }

  Routine { lines }
}

spec fn is_routine(lines: [Line]) -> Bool {
  lines.size <= 60 and open_blocks(lines) == 0 and every at, line in lines {
    open_blocks(lines[..at]) >= 0 and every earlier in 0..at { lines[earlier].id != line.id }
  }
}

// Two routines that were built differently can have the same cards, under different ids.
pub fn Routine.cards(self) -> List<Card> {
  claim result.size == @lines.size and every at, line in @lines { result[at] == line.card }

  @lines.map(line => line.card)
}

// An `end` only marks where a block stops, so it isn't counted as a card.
pub fn Routine.card_count(self) -> Size { @lines.count(line => line.card != :end) }

pub fn Routine.has_puddle_check(self) -> Bool {
  claim result == any line in @lines {
    line.card is :until(check) | :when(check) and check.sight == :puddle
  }

  @lines.any(line => line.card.check()?.sight == :puddle)
}

pub fn Routine.position_of(self, id: Int) -> Size? { @lines.find_where(line => line.id == id) }

// How many blocks are open just above this position.
pub fn Routine.depth_at(self, at: Size) -> Int {
  require at <= @lines.size

  open_blocks(@lines[..at])
}

// The position of the other end of a block. A plain order is its own partner.
pub fn Routine.partner(self, at: Size) -> Size {
  require at < @lines.size
  claim result < @lines.size
  claim match @lines[at].card {
    :order(_) => result == at
    :end => is_block(@lines, result, at)
    else => is_block(@lines, at, result)
  }

  claim never panics

  if @lines[at].card == :end { @beginning_of(at) } else { @end_of(at) }
}

// Whether the card at `first` opens a block, which stays open until the `end` at `last` closes it.
spec fn is_block(lines: [Line], first: Int, last: Int) -> Bool {
  0 <= first < last < lines.size
    and lines[first].card is :until(_) | :when(_) | :repeat
    and lines[last].card == :end
    and open_blocks(lines[..last + 1]) == open_blocks(lines[..first])
    and every at in first + 1..=last { open_blocks(lines[..at]) > open_blocks(lines[..first]) }
}

fn Routine.end_of(self, beginning: Size) -> Size {
  require beginning < @lines.size
  claim if @lines[beginning].card is :order(_) { result == beginning }
  claim if @lines[beginning].card.nesting() > 0 { is_block(@lines, beginning, result) }

  var depth = 0
  for at in beginning..@lines.size {
    invariant depth == open_blocks(@lines[..at]) - open_blocks(@lines[..beginning])

    depth += @lines[at].card.nesting()
    if depth <= 0 { return at }
  }

  panic("every block ends")
}

fn Routine.beginning_of(self, end: Size) -> Size {
  require end < @lines.size
  claim if @lines[end].card == :end { is_block(@lines, result, end) }

  var depth = 0
  for at in reverse 0..=end {
    invariant every inside in at + 1..=end {
      open_blocks(@lines[..inside]) > open_blocks(@lines[..end + 1])
    }

    invariant depth == open_blocks(@lines[..end + 1]) - open_blocks(@lines[..at + 1])

    depth += @lines[at].card.nesting()
    if depth >= 0 { return at }
  }

  panic("every block begins")
}

// The next three methods return none if the result wouldn't be a routine, or the card has gone.

// A card that opens a block comes with its `end`.
pub fn Routine.with_card(self, at: Size, card: Card) -> Routine? {
  require at <= @lines.size
  spec added = if card is :order(_) | :end { 1 } else { 2 }
  claim (result is not none) == (card != :end and @lines.size + added <= 60)
  claim if result is some(longer) {
    longer.lines.size == @lines.size + added
      and longer.lines[..at] == @lines[..at]
      and longer.lines[at].card == card
      and (added == 1 or longer.lines[at + 1].card == :end)
      and longer.lines[at + added..] == @lines[at..]
  }

  var lines = @lines
  if card.nesting() > 0 { lines.insert(at, Line { id: unused_id(lines), card: :end }) }
  lines.insert(at, Line { id: unused_id(lines), card })

  // What was added is balanced, so every line below it is as deep as it was.
  prove lines == @lines[..at] + lines[at..at + added] + @lines[at..]
  prove if card != :end { open_blocks(lines[at..at + added]) == 0 }
  prove every cut in at + added..=lines.size {
    if card != :end {
      open_blocks(lines[..cut]) == open_blocks(@lines[..cut - added])
    }
  } by {
    prove lines[..cut] == @lines[..at] + lines[at..at + added] + @lines[at..cut - added]
  }

  // So no block ends before it has begun.
  prove every cut in 0..lines.size {
    if card != :end { open_blocks(lines[..cut]) >= 0 }
  }

  Routine.of(lines)
}

fn unused_id(lines: [Line]) -> Int {
  claim every line in lines { line.id != result }

  var id = 0
  while lines.any(line => line.id == id) { id += 1 }
  id
}

// A block's `end` goes with it, but the cards inside it stay.
pub fn Routine.without(self, id: Int) -> Routine? {
  claim if result is some(shorter) and @position_of(id) is some(at) {
    every line in @lines {
      shorter.lines.has(line) == (line != @lines[at] and line != @lines[@partner(at)])
    }
  }

  partner_id = try @partner_id(id)
  Routine.of(@lines.filter(line => line.id != id and line.id != partner_id))
}

pub fn Routine.with_check(self, id: Int, check: Check) -> Routine? {
  claim (result is not none)
    == any line in @lines { line.id == id and line.card is :until(_) | :when(_) }
  claim if result is some(changed) {
    changed.lines.size == @lines.size and every at, line in @lines {
      changed.lines[at] == match line.card {
        :until(_) if line.id == id => Line { id, card: :until(check) }
        :when(_) if line.id == id => Line { id, card: :when(check) }
        else => line
      }
    }
  }

  at = try @position_of(id)
  var lines = @lines
  lines[at].card = match lines[at].card {
    :until(_) => :until(check)
    :when(_) => :when(check)
    else => return none
  }

  Routine.of(lines)
}

// Why a move can't be made. `gone` is for a card that's no longer in the routine.
pub type Refusal = gone | inside_itself | above_its_block | overlap

// Puts a card above the one called `before`, or last. A card that opens a block takes the whole
// block along, while an `end` moves alone, to take cards in or let them out.
pub fn Routine.with_move(self, id: Int, before: Int?) -> Routine fails Refusal {
  // No card is lost, doubled or changed.
  claim if succeeds { is_permutation(result.lines, @lines) }

  // An `end` that's moved stays below the card that began its block.
  claim if succeeds and @position_of(id) is some(at) and @lines[at].card == :end {
    beginning = @partner(at)
    result.lines[..beginning + 1] == @lines[..beginning + 1]
  }

  // Every `end` closes the block that it closed before.
  claim if succeeds {
    every was_at, line in @lines {
      every now_at in 0..result.lines.size {
        if line.card == :end and result.lines[now_at].id == line.id {
          result.lines[result.partner(now_at)].id == @lines[@partner(was_at)].id
        }
      }
    }
  }

  first = @position_of(id) else fail Refusal.gone
  past = max(first, @partner(first)) + 1
  place = if before is some(next) { @position_of(next) else fail Refusal.gone } else { @lines.size }
  if first <= place < past { fail Refusal.inside_itself }
  if @lines[first].card == :end and place <= @partner(first) { fail Refusal.above_its_block }

  rest = @lines[..first] + @lines[past..]
  gap = if place < first { place } else { place - (past - first) }
  moved = Routine.of(rest[..gap] + @lines[first..past] + rest[gap..]) else fail Refusal.overlap
  for line in @lines {
    if moved.partner_id(line.id) != @partner_id(line.id) { fail Refusal.overlap }
  }

  moved
}

fn Routine.partner_id(self, id: Int) -> Int? { @lines[@partner(try @position_of(id))].id }
