// A farm is one puzzle: a few fields, all to be plowed by the same routine.
import ./lease
import ./notation
import ./plan { Plot }
import ./routine { Routine }

pub data Acre { name: Text, plot: Plot }

pub data Marks {
  // The percentages of a full crop that pay the rent, and that win the prize.
  rent: Int,
  prize: Int,
  // The most cards that a routine may have and still be called short.
  par: Size,
}

pub data Farm {
  // The farm's routine is saved under this, so it mustn't change.
  key id: Text,
  name: Text,
  story: Text,
  hint: Text?,
  years: Size,
  // A farm without marks offers no ribbons, and no hint.
  marks: Marks?,
  starter: Routine,
  // The plowman's routine. If there are marks, it pays the rent and can be borrowed.
  plowman: Routine,
  fields: List<Acre>,
}

// Each ribbon needs the one before it.
pub type Ribbons = Int where 0 <= it <= 3

// `percents` has the last harvest of each field.
pub fn Farm.ribbons_for(self, percents: [Int], card_count: Size) -> Ribbons {
  // Good fields never make up for a bad one.
  claim if @marks is some(marks) {
    (result >= 1) == (not percents.is_empty() and percents.all(it => it >= marks.rent))
      and (result >= 2) == (result >= 1 and percents.all(it => it >= marks.prize))
      and (result == 3) == (result >= 2 and card_count <= marks.par)
  } else {
    result == 0
  }

  Marks { rent, prize, par } = @marks else return 0
  poorest = percents.min() else return 0
  if poorest < rent { 0 } else if poorest < prize { 1 } else if card_count > par { 2 } else { 3 }
}

pub fn Farm.is_short_of_rent(self, percent: Int) -> Bool {
  @marks is some(marks) and percent < marks.rent
}

// What the plowman's routine wins at the last harvest.
pub fn Farm.plowman_ribbons(self) -> Ribbons {
  @ribbons_for(last_percents(@fields, @plowman, @years), @plowman.card_count())
}

// What each field gives at the last harvest.
pub fn last_percents(fields: [Acre], routine: Routine, years: Size) -> List<Int> {
  require years >= 1
  claim result.size == fields.size
  claim every i, acre in fields {
    lease.work(acre.plot, routine, years).last() is some(year)
      and result[i] == year.harvest.percent()
  }

  fields.map(it => lease.work(it.plot, routine, years)[years - 1].harvest.percent())
}

// The rest is for the farms that are written in the source, so a fault in one stops the build.

// Each field is a name and then a plan, and there's a blank line between fields.
pub fn acres(plans: Str) -> List<Acre> {
  plans.split_text("\n\n").list().map(text => read_acre(text) else panic("a plan is faulty"))
}

fn read_acre(text: Str) -> Acre? {
  (name, plan) = text.cut('\n')
  Acre { name, plot: try Plot.read(try plan) }
}

pub fn orders(text: Str) -> Routine { notation.read(text) else panic("a routine is faulty") }
