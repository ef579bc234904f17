// One year's plowing: the ox follows a routine through a field, and each thing he does is recorded.
import ./field { Field }
import ./grid { Spot }
import ./ox { Check, Order, Ox, Team }
import ./routine { Routine, max_lines }

// Dusk falls once he has obeyed this many orders.
pub const orders_in_a_day = 400

pub type Deed = obeyed(Order) | checked(Check, Bool)

// `line` is the position of the card that he was following.
pub data Beat { line: Size, deed: Deed }

pub type Ending = finished | hedge(line: Size) | dusk | stuck(line: Size)

pub data Season { start: Team, beats: List<Beat>, finish: Team, ending: Ending }

pub fn Season.new(field: Field, gate: Spot, routine: Routine) -> Season {
  require field.is_open(gate)
  claim result.finish.field.total_soil == field.total_soil
  claim terminates

  start = Team(field, Ox { spot: gate })
  var team = start, beats = List<Beat>()
  ending = follow(routine, edit team, edit beats)
  Season { start, beats, finish: team, ending }
}

fn follow(routine: Routine, edit team: Team, edit beats: List<Beat>) -> Ending {
  claim team.field.total_soil == old team.field.total_soil

  var line: Size = 0, orders_left = orders_in_a_day, idle_cards = 0
  while line < routine.lines.size {
    // While he stands still, no check changes its answer. So once he has read more cards than a
    // routine can hold without coming to an order, he never will come to one.
    if idle_cards > max_lines { return :stuck(line) }

    if routine.lines[line].card is :order(order) {
      if orders_left == 0 { return :dusk }
      if not team.obey(order) { return :hedge(line) }
      beats.push(Beat { line, deed: :obeyed(order) })
      (line, orders_left, idle_cards) = (line + 1, orders_left - 1, 0)
    } else {
      if routine.lines[line].card.check() is some(check) {
        beats.push(Beat { line, deed: :checked(check, team.answer(check)) })
      }

      (line, idle_cards) = (next_line(routine, line, team), idle_cards + 1)
    }
  }

  :finished
}

fn next_line(routine: Routine, line: Size, team: Team) -> Size {
  partner = routine.partner(line)
  match routine.lines[line].card {
    :until(check) if team.answer(check) => partner + 1
    :when(check) if not team.answer(check) => partner + 1
    :end if routine.lines[partner].card is :until(_) | :repeat => partner
    else => line + 1
  }
}

// The ox and the field as they were after this many beats.
pub fn Season.team_after(self, beat_count: Size) -> Team {
  claim result.field.total_soil == @start.field.total_soil

  var team = @start
  for beat in @beats[..beat_count] {
    if beat.deed is :obeyed(order) { _ = team.obey(order) }
  }

  team
}
