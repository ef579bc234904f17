// One year's plowing: the ox follows a routine through a field, and each thing he does is recorded.
import ./field { Field }
import ./grid { Spot }
import ./harvest { Harvest }
import ./ox { Check, Order, Ox, Team }
import ./routine { Routine, max_lines }

must only panic explicitly

// Dusk falls once he has obeyed this many orders.
pub const orders_in_a_day = 400

pub type Deed = obeyed(Order) | checked(Check, Bool)

// `line` is the position of the card that he was following.
pub data Beat { line: Size, deed: Deed }

pub type Ending = finished | hedge(line: Size) | dusk | stuck(line: Size)

pub data Season { start: Team, beats: List<Beat>, finish: Team, ending: Ending }

pub fn Season.new(field: Field, gate: Spot, routine: Routine) -> Season {
  require field.is_open(gate)
  claim result.start.field == field and result.start.ox == Ox { spot: gate }
  claim result.finish.field.total_soil == field.total_soil
  claim every spot: Spot { result.finish.field.is_open(spot) == field.is_open(spot) }
  claim result.finish == replayed(result.start, result.beats)
  claim order_count(result.beats) <= 400
  claim is_true_ending(result.ending, routine, result.finish, result.beats)
  claim is_as_written(routine, result.start, result.beats)
  claim stops_at_next_card(result.ending, routine, result.beats)
  claim terminates

  // The rain lies as a harvest map of the field would have it. Nothing here makes that map, so the
  // proofs in lease.stet have to be told that it could be made.
  claim Harvest.of(field) returns _
  claim every i, patch in Harvest.of(field).patches { result.start.rain[i] == patch.water }

  start = Team(field, Ox { spot: gate })
  var team = start, beats = List<Beat>()
  ending = follow(routine, edit team, edit beats)
  Season { start, beats, finish: team, ending }
}

// For the claims, which can't call `obey` itself, since it changes its team.
fn tried(team: Team, order: Order) -> (Team, Bool) {
  var after = team
  has_obeyed = after.obey(order)
  (after, has_obeyed)
}

// The team after the orders among these beats, and nothing else, have been obeyed.
spec fn replayed(start: Team, beats: [Beat]) -> Team {
  last = beats.last() else return start
  team = replayed(start, beats[..beats.size - 1])
  if last.deed is :obeyed(order) { tried(team, order).0 } else { team }
}

// Of any two ways to spend a year so far, no check can tell one from the other if he stands in the
// same place and the ground that touches him is alike.
pub proof fn nothing_done_elsewhere_changes_an_answer(
  one_way: Season,
  one_moment: Size,
  other_way: Season,
  other_moment: Size,
  check: Check,
) {
  require one_way.start == other_way.start
  require one_moment <= one_way.beats.size and other_moment <= other_way.beats.size

  spec one = one_way.team_after(one_moment)
  spec other = other_way.team_after(other_moment)

  require one.ox.spot == other.ox.spot and one.ox.heading == other.ox.heading
  require every spot: Spot {
    if spot.touches(one.ox.spot) { one.field.at(spot).ground == other.field.at(spot).ground }
  }

  claim one.answer(check) == other.answer(check)
}

spec fn order_count(beats: [Beat]) -> Int { beats.count(beat => beat.deed is :obeyed(_)) }

// A year is never cut short without the cause that the player is told.
spec fn is_true_ending(ending: Ending, routine: Routine, team: Team, beats: [Beat]) -> Bool {
  match ending {
    :finished => true
    :dusk => order_count(beats) == 400
    :hedge(line) => line < routine.lines.size
      and routine.lines[line].card is :order(order)
      and not tried(team, order).1
    :stuck(line) => any lines: List<Size> { lines.has(line) and is_idle_loop(routine, team, lines) }
  }
}

// None of these lines is an order, and each leads to another of them.
spec fn is_idle_loop(routine: Routine, team: Team, lines: [Size]) -> Bool {
  every line in lines {
    is_idle(routine, line) and lines.has(next_line(routine, line, team))
  }
}

spec fn is_idle(routine: Routine, line: Size) -> Bool {
  line < routine.lines.size and routine.lines[line].card is not :order(_)
}

// Each beat is of the card that the beats before it led to.
spec fn is_as_written(routine: Routine, start: Team, beats: [Beat]) -> Bool {
  last = beats.last() else return true
  earlier = beats[..beats.size - 1]
  is_as_written(routine, start, earlier)
    and comes_to(routine, earlier, last.line)
    and is_of_its_card(routine, last, replayed(start, earlier))
}

// An order is the one on its card. An answer is to its card's check, from where he then stood.
spec fn is_of_its_card(routine: Routine, beat: Beat, team: Team) -> Bool {
  match routine.lines.get(beat.line)?.card {
    some(:order(order)) => beat.deed == :obeyed(order)
    some(:until(check)) | some(:when(check)) => beat.deed == :checked(check, team.answer(check))
    else => false
  }
}

// No card is left unread: he stops at the one that his beats lead to, or below the last.
spec fn stops_at_next_card(ending: Ending, routine: Routine, beats: [Beat]) -> Bool {
  match ending {
    :finished => comes_to(routine, beats, routine.lines.size)
    :hedge(line) | :stuck(line) => comes_to(routine, beats, line)
    :dusk => any line in 0..routine.lines.size {
      comes_to(routine, beats, line) and routine.lines[line].card is :order(_)
    }
  }
}

// Whether these beats lead to `line`. A Repeat or an End leaves no beat, so he may pass some first.
spec fn comes_to(routine: Routine, beats: [Beat], line: Int) -> Bool {
  any count: Int {
    after_passing(routine, line_after(routine, beats), count) == line
  }
}

// He starts at the first card, and goes down the column. He leaves an Until's block when he sees
// what it names, and skips an If's when he doesn't.
spec fn line_after(routine: Routine, beats: [Beat]) -> Int {
  last = beats.last() else return 0
  match (routine.lines.get(last.line)?.card, last.deed) {
    (some(:until(_)), :checked(_, true)) | (some(:when(_)), :checked(_, false)) =>
      routine.partner(last.line) + 1
    else => last.line + 1
  }
}

// Where he is after up to `count` Repeats and Ends. A loop's End sends him back to its beginning.
spec fn after_passing(routine: Routine, from: Int, count: Int) -> Int {
  if count <= 0 { return from }
  line = after_passing(routine, from, count - 1)
  if not (0 <= line < routine.lines.size) { return line }
  match routine.lines[line].card {
    :repeat => line + 1
    :end if routine.lines[routine.partner(line)].card is :when(_) => line + 1
    :end => routine.partner(line)
    else => line
  }
}

fn follow(routine: Routine, edit team: Team, edit beats: List<Beat>) -> Ending {
  proved require beats.is_empty()
  claim team.field.total_soil == old team.field.total_soil
  claim every spot: Spot { team.field.is_open(spot) == (old team).field.is_open(spot) }
  claim team == replayed(old team, beats)
  claim order_count(beats) <= 400
  claim is_true_ending(result, routine, team, beats)
  claim is_as_written(routine, old team, beats)
  claim stops_at_next_card(result, routine, beats)

  var line: Size = 0, orders_left = orders_in_a_day, idle_cards = 0
  spec var read_lines = List<Size>()
  spec var passed = 0
  while line < routine.lines.size {
    invariant team == replayed(old team, beats)

    // Every beat so far is of the card that he had come to.
    invariant is_as_written(routine, old team, beats) and line <= routine.lines.size

    // `passed` counts the Repeats and Ends since his last beat.
    invariant 0 <= passed <= idle_cards <= max_lines + 1
    invariant after_passing(routine, line_after(routine, beats), passed) == line
    invariant orders_left >= 0 and order_count(beats) + orders_left == 400

    // `read_lines` has each line that he has read since his last order, once. There can't be more
    // of them than a routine holds, so by the time that he gives up he has come back to one.
    invariant read_lines.all_distinct(it => it)
    invariant read_lines.has(line) or read_lines.size == idle_cards
    invariant every it in read_lines {
      is_idle(routine, it)
        and (read_lines.has(next_line(routine, it, team)) or next_line(routine, it, team) == line)
    }

    proof pigeonhole_in_range(read_lines, it => it, 0, max_lines)

    // While he stands still, no check changes its answer. So once he has read more cards than a
    // routine can hold without coming to an order, he never will come to one.
    if idle_cards > max_lines { return :stuck(line) }

    if routine.lines[line].card is :order(order) {
      if orders_left == 0 { return :dusk }
      if not team.obey(order) { return :hedge(line) }
      beats.push(Beat { line, deed: :obeyed(order) })
      (line, orders_left, idle_cards) = (line + 1, orders_left - 1, 0)
      spec read_lines = []
      spec passed = 0
    } else {
      var is_seen = false
      if routine.lines[line].card.check() is some(check) {
        is_seen = team.answer(check)
        beats.push(Beat { line, deed: :checked(check, is_seen) })
      }

      spec passed = if routine.lines[line].card is :repeat | :end { passed + 1 } else { 0 }
      spec read_lines = if read_lines.has(line) { read_lines } else { read_lines + [line] }
      (line, idle_cards) = (go_on(routine, line, is_seen), idle_cards + 1)
    }
  }

  :finished
}

spec fn next_line(routine: Routine, line: Size, team: Team) -> Size {
  require line < routine.lines.size

  go_on(routine, line, routine.lines[line].card.check() is some(check) and team.answer(check))
}

// The line that comes next, given the answer to this card's check, if it has one.
fn go_on(routine: Routine, line: Size, is_seen: Bool) -> Size {
  require line < routine.lines.size

  partner = routine.partner(line)
  match routine.lines[line].card {
    :until(_) if is_seen => partner + 1
    :when(_) if not is_seen => partner + 1
    :end if routine.lines[partner].card is :until(_) | :repeat => partner
    else => line + 1
  }
}

// The ox and the field as they were after this many beats.
pub fn Season.team_after(self, beat_count: Size) -> Team {
  require beat_count <= @beats.size
  claim result.field.total_soil == @start.field.total_soil
  claim result.rain == @start.rain
  claim result == replayed(@start, @beats[..beat_count])

  @replay(beat_count, (_, _) => {})
}

// An order that he obeyed, with the ox as he was before it and after.
pub data Move { order: Order, from: Ox, to: Ox }

pub fn Season.moves(self) -> List<Move> {
  var moves = List<Move>()
  _ = @replay(@beats.size, (order, to) => {
    from = moves.last()?.to else @start.ox
    moves.push(Move { order, from, to })
  })

  moves
}

// Obeys the orders among the first beats again, and shows `watch` the ox after each.
fn Season.replay(self, beat_count: Size, watch: fn(Order, Ox)) -> Team {
  require beat_count <= @beats.size

  var team = @start
  for beat in @beats[..beat_count] {
    :obeyed(order) = beat.deed else continue
    _ = team.obey(order)
    watch(order, team.ox)
  }

  team
}
