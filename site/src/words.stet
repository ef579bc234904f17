// The words that the page uses for cards, and for what the ox does with them.
import ./drawing { Fault, Swap, field_names, least_prize, longest_lease, longest_name }
import ./estate { most_farms }
import ./farm { Marks, Ribbons }
import ./ox { Check, Look, Order, Sight }
import ./routine { Card, Refusal }
import ./season { Beat, Ending, orders_in_a_day }
import ./sketch { Paint }

table order_title(order: Order) -> Str {
  :walk  => "Walk"
  :left  => "Turn left"
  :right => "Turn right"
  :back  => "Back up"
  :lower => "Lower plow"
  :lift  => "Lift plow"
}

pub fn card_title(card: Card) -> Text {
  match card {
    :order(order) => order_title(order)
    :until(_) => "Until"
    :when(_) => "If"
    :repeat => "Repeat"
    :end => "End"
  }
}

pub fn sight_words(sight: Sight, is_negated: Bool) -> Text {
  if is_negated { "no {sight.name}" } else { sight.name }
}

pub table look_words(look: Look) -> Str {
  :left        => "on the left"
  :ahead_left  => "ahead left"
  :ahead       => "ahead"
  :ahead_right => "ahead right"
  :right       => "on the right"
}

pub fn check_words(check: Check) -> Text {
  "{sight_words(check.sight, check.is_negated)} {look_words(check.look)}"
}

pub fn card_words(card: Card) -> Text {
  check = card.check() else return card_title(card)
  "{card_title(card)} {check_words(check)}"
}

pub table card_help(card: Card) -> Str {
  :order(:walk)  => "One square forward."
  :order(:left)  => "A wide turn: one square forward, then one to his left."
  :order(:right) => "A wide turn: one square forward, then one to his right."
  :order(:back)  => "One square backward, without plowing."
  :order(:lower) => "From now on, plow each square of cropland that he walks onto."
  :order(:lift)  => "From now on, walk without plowing."
  :until(_)      => "Go round the cards inside until he sees this. He looks before each round."
  :when(_)       => "Do the cards inside once, if he sees this."
  :repeat        => "Go round the cards inside until the hedge or the dusk stops him."
  :end           => "The end of a block."
}

pub table refusal_words(refusal: Refusal) -> Str {
  :gone            => "The routine has changed."
  :inside_itself   => "A block can’t go inside itself."
  :above_its_block => "A block has to begin above its End."
  :overlap         => "Blocks can’t overlap."
}

pub fn beat_words(beat: Beat) -> Text {
  what = match beat.deed {
    :obeyed(order) => "{order_title(order)}."
    :checked(check, answer) => "“{check_words(check)}” is {answer}."
  }

  "Line {beat.line + 1}: {what}"
}

pub fn ending_words(ending: Ending) -> Text {
  match ending {
    :finished => "He stops when he runs out of cards."
    :hedge(line) => "He stops at line {line + 1}, because the hedge is in the way."
    :dusk => "He stops at dusk, after {orders_in_a_day} orders."
    :stuck(line) => "He’s stuck at line {line + 1}, in a loop that gives him nothing to do."
  }
}

pub table verdict_words(has_marks: Bool, ribbons: Ribbons) -> Str {
  false | _ => "The harvest is in."
  true  | 0 => "The rent is short."
  true  | 1 => "The rent is paid."
  true  | 2 => "A prize crop!"
  true  | _ => "All three ribbons!"
}

pub table promise_words(ribbons: Ribbons) -> Str {
  0    => "falls short of the rent"
  1    => "pays the rent"
  2    => "wins the prize"
  else => "wins all three ribbons"
}

pub fn years_words(years: Int) -> Text { years.with_noun("year", "years") }

pub fn swap_words(swap: Swap) -> Text {
  "The plowman’s routine will be replaced by yours. "
    + "The marks are now {marks_words(swap.before)}. They will be {marks_words(swap.after)}."
}

fn marks_words(marks: Marks) -> Text {
  cards = marks.par.with_noun("card", "cards")
  "{marks.rent}% for the rent, {marks.prize}% for the prize and {cards}"
}

pub fn fault_words(fault: Fault) -> Text {
  match fault {
    :name => "The name has to have 1 to {longest_name} characters."
    :years => "The lease has to be 1 to {longest_lease} years."
    :no_cropland(number) => "{field_names[number]} has no cropland."
    :poor_crop => "Every field has to give {least_prize}% first."
    :too_many => "You have {most_farms} farms. Delete one first."
    :gone => "That farm is no longer there."
    :changed => "The farm has changed, so the marks weren’t set."
    :unsaved => "This browser couldn’t save the farm."
  }
}

pub fn paint_words(paint: Paint) -> Text {
  match paint {
    :hedge => "Hedge"
    :grass => "Grass"
    :cropland(depth) => "Cropland {depth} deep"
    :gate => "Gate"
  }
}
