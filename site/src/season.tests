import random
import ./helpers { depths, plot_of, routine_from, routine_of, spot }
import ./ox { Look, Sight }
import ./routine { Card, Line }

fn season_of(rows: [Str], orders: Str) -> Season {
  plot = plot_of(rows)
  Season(plot.field, plot.gate, routine_of(orders))
}

test "Until looks before each round, so it may do nothing" {
  expect season_of([">444."], "until.grass.ahead walk end").finish.ox.spot == spot(4, 1)
  expect season_of([">.44."], "until.grass.ahead walk end").finish.ox.spot == spot(1, 1)
}

test "If does its cards once, or skips them" {
  season = season_of([">444"], "if.stubble.ahead walk end if.hedge.ahead walk end")
  expect season.finish.ox.spot == spot(2, 1) and season.ending == :finished
  expect season.beats.map(beat => beat.line) == [0, 1, 3]
}

test "the hedge ends the year, and what was plowed stays plowed" {
  season = season_of([">44", "..."], "lower repeat walk end")
  expect season.ending == :hedge(2) and depths(season.finish.field) == "233 233"
}

test "dusk falls after 400 orders" {
  season = season_of([">4"], "repeat walk back end")
  expect season.ending == :dusk and season.beats.size == 400
}

test "a loop with nothing to do is given up, but a long row of checks isn't" {
  expect season_of([">4"], "repeat if.hedge.ahead walk end end").ending is :stuck(_)
  expect season_of([">4"], "if.no.hedge.ahead end ".repeat(29) + "walk").ending == :finished
}

test "a puddle test is answered from where he now stands" {
  look = "if.puddle.ahead end "
  season = season_of([".44.", ">324", ".44."], "{look}{look}lower walk {look}{look}back {look}")
  answers = season.beats.filter_map(it => if it.deed is :checked(_, seen) { seen } else { none })
  expect answers == [false, false, true, true, false]
}

test "an empty routine leaves the field alone" {
  season = season_of([">4"], "")
  expect season.ending == :finished and season.finish == season.start
}

test "a replay ends where the year did" (picks: List<(u8, Card)>) {
  plot = plot_of([">4440.", ".4144.", "..444.", ".4444"])
  season = Season(plot.field, plot.gate, routine_from(picks))
  expect season.team_after(season.beats.size) == season.finish
}

test "a working routine isn't called stuck, however many checks lie between its orders" {
  checks = "if.no.hedge.ahead end ".repeat(28)
  season = season_of([">4"], "repeat {checks} walk back end")
  expect season.ending == :dusk

  // Here there's just one order in each round.
  expect season_of([">4"], "repeat {checks} lower end").ending == :dusk
}

test "a routine that ends with the day's last order has finished" {
  // The strip has room for eight paces, and each costs 49 orders. Then eight more are left.
  stroll = "until.hedge.ahead {"lift ".repeat(48)} walk end "
  expect season_of([">........"], stroll + "lift ".repeat(8)).ending == :finished
  expect season_of([">........"], stroll + "lift ".repeat(9)).ending == :dusk
}

// A plain model of the cards, written from their help text. Its routine is a tree, so it needs no
// partners or jumps, and it sees that it's stuck when a whole round of a loop gives no order.
type Step = order(Order) | until(Check, List<Step>) | when(Check, List<Step>) | repeat(List<Step>)
type Stop = finished | hedge(line: Size) | dusk | stuck(first_line: Size, last_line: Size)

data Model { team: Team, beats: List<Beat> = [], order_count: Int = 0 }

fn cards_of(step: Step) -> List<Card> {
  match step {
    :order(order) => [:order(order)]
    :until(check, inside) => block_of(:until(check), inside)
    :when(check, inside) => block_of(:when(check), inside)
    :repeat(inside) => block_of(:repeat, inside)
  }
}

fn block_of(opener: Card, inside: [Step]) -> List<Card> {
  [opener] + inside.flat_map(step => cards_of(step)) + [Card.end]
}

// Fails with the Stop that cuts the year short.
fn Model.follow(edit self, steps: [Step], first_line: Size) fails Stop {
  var line = first_line
  for step in steps {
    next: Size = line + cards_of(step).size
    match step {
      :order(order) => @obey(order, line)
      :when(check, inside) => if @sees(check, line) { @follow(inside, line + 1) }
      :until(check, inside) => while not @sees(check, line) { @go_round(inside, line, next - 1) }
      :repeat(inside) => loop { @go_round(inside, line, next - 1) }
    }

    line = next
  }
}

fn Model.go_round(edit self, inside: [Step], first_line: Size, last_line: Size) fails Stop {
  before = @order_count
  @follow(inside, first_line + 1)
  if @order_count == before { fail Stop.stuck(first_line, last_line) }
}

fn Model.obey(edit self, order: Order, line: Size) {
  if @order_count == 400 { fail Stop.dusk }
  if not @team.obey(order) { fail Stop.hedge(line) }
  @order_count += 1
  @beats.push(Beat { line, deed: :obeyed(order) })
}

fn Model.sees(edit self, check: Check, line: Size) -> Bool {
  answer = @team.answer(check)
  @beats.push(Beat { line, deed: :checked(check, answer) })
  answer
}

// Up to four steps, with blocks nested up to `depth` deep.
fn random_steps(edit dice: random.Rng, depth: Int) -> List<Step> {
  var steps = List<Step>()
  for _ in 0..dice.below(5) {
    check = Check {
      sight: Sight.all[dice.below(Sight.all.size)],
      look: Look.all[dice.below(5)],
      is_negated: dice.below(2) == 0,
    }

    steps.push(match if depth == 0 { 9 } else { dice.below(10) } {
      0 => :repeat(random_steps(edit dice, depth - 1))
      1 | 2 => :until(check, random_steps(edit dice, depth - 1))
      3 | 4 | 5 => :when(check, random_steps(edit dice, depth - 1))
      else => :order(Order.all[dice.below(6)])
    })
  }

  steps
}

test "Until, If and Repeat are followed as a plain model follows them" (seed: u32) {
  field = plot_of([">444444.", ".44.4444", ".444444.", "4444#44.", ".444444", "..444.."]).field
  gate = spot(3, 3)
  var dice = random.new(seed)
  for _ in 0..20 {
    steps = random_steps(edit dice, 3)
    cards = steps.flat_map(step => cards_of(step))
    if cards.size > 60 { continue }
    lines = List.filled_by(cards.size, id => Line { id, card: cards[id] })
    season = Season(field, gate, Routine.of(lines) else panic("a routine was refused"))

    var model = Model { team: Team(field, Ox { spot: gate }) }
    stop = {
      model.follow(steps, 0)
      Stop.finished
    } catch early {
      early
    }

    expect season.finish == model.team
    if stop is :stuck(first_line, last_line) {
      // He goes round that loop for a while longer than the model does, and only looks.
      expect season.ending is :stuck(line) and first_line <= line <= last_line
      expect season.beats[..model.beats.size] == model.beats
      expect season.beats[model.beats.size..].all(beat => beat.deed is :checked(_, _))
      continue
    }

    expect season.beats == model.beats
    match stop {
      :hedge(line) => expect season.ending == :hedge(line)
      :dusk => expect season.ending == :dusk
      else => expect season.ending == :finished
    }
  }
}
