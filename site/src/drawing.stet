// A farm that a player has drawn. Its marks aren't kept, since they follow from the rest.
import codec
import json { Json }
import unicode
import ./farm { Acre, Farm, Marks, last_percents }
import ./notation
import ./routine { Routine }
import ./sketch { Sketch }

pub const longest_name = 30
pub const longest_lease = 8

// The percentage that every field has to give before there are marks.
pub const least_prize = 50
const rent_below_prize = 10

pub const field_names: List<Text> = ["First field", "Second field", "Third field"]

pub type FieldNumber = Int where 0 <= it < 3
pub type Land = [Sketch; 3]
pub type Years = Int where 1 <= it <= longest_lease
pub type Name = Text where is_name(it)

// A line break can't be typed in the name's box, so it could only come from a forged link.
fn is_name(text: Str) -> Bool {
  1 <= unicode.grapheme_count(text) <= longest_name
    and unicode.trim(text) == text
    and not text.has('\n')
    and not text.has('\r')
}

// A routine in its notation, which is short enough for a link and is the same for the same cards.
type Orders = Text where notation.read(it) is some(routine) and notation.write(routine) == it

// Why a farm can't be saved as it was asked to be.
pub type Fault =
  | name
  | years
  | no_cropland(FieldNumber)
  | poor_crop
  | too_many
  | gone
  | changed
  | unsaved

// What's on the drawing board, which needn't be a farm yet.
pub data Draft { name: Text, years: Int?, land: Land }

pub fn Draft.of(farm: Farm, name: Str) -> Draft {
  sketches = farm.fields.map(it => Sketch.of(it.plot))
  Draft { name, years: farm.years, land: [sketches[0], sketches[1], sketches[2]] }
}

// Until the marks have been set, the plowman's routine is empty.
pub type Drawing {
  pub readonly name: Name,
  pub readonly years: Years,
  pub readonly land: Land,
  pub readonly plowman: Orders,
}
  claim @land[0].has_cropland() and @land[1].has_cropland() and @land[2].has_cropland()

pub Drawing is Json { is_saved = true }

pub fn Drawing.of(draft: Draft) -> Drawing fails Fault {
  claim if succeeds {
    result.name == unicode.trim(draft.name)
      and result.years == draft.years
      and result.land == draft.land
      and result.plowman == ""
  }

  name = Name.of(unicode.trim(draft.name)) else fail Fault.name
  years = Years.of(draft.years else fail Fault.years) else fail Fault.years
  for number, sketch in draft.land {
    if not sketch.has_cropland() { fail Fault.no_cropland(number) }
  }

  Drawing { name, years, land: draft.land, plowman: "" }
}

// Takes only what was changed on the board, since another tab may have changed the rest meanwhile.
pub fn Drawing.redrawn(self, start: Draft, finish: Draft) -> Drawing fails Fault {
  claim if succeeds { result.plowman == @plowman }
  claim if succeeds and start.land == @land { result.land == finish.land }
  claim if succeeds and start.years == @years { result.years == finish.years }

  // Renaming costs nothing.
  claim if succeeds and finish.land == start.land and finish.years == start.years {
    result.land == @land and result.years == @years
  }

  var merged = Draft { name: @name, years: @years, land: @land }
  if finish.name != start.name { merged.name = finish.name }
  if finish.years != start.years { merged.years = finish.years }
  for number, sketch in finish.land {
    if sketch != start.land[number] { merged.land[number] = sketch }
  }

  Drawing { ..Drawing.of(merged), plowman: @plowman }
}

// Whether a ribbon that's won on one holds for the other.
pub fn Drawing.plays_like(self, other: Drawing) -> Bool {
  @land == other.land and @years == other.years
}

pub fn Drawing.with_plowman(self, routine: Routine) -> Drawing fails Fault {
  claim succeeds == last_percents(@fields(), routine, @years).all(it => it >= 50)
  claim if succeeds { result.plowman == notation.write(routine) }
  claim if succeeds {
    result.name == @name and result.years == @years and result.land == @land
  }

  if marks_for(@fields(), routine, @years) is none { fail Fault.poor_crop }
  Drawing { ..self, plowman: notation.write(routine) }
}

// The marks that a farm has, and those that a new plowman would put in their place.
pub data Swap { before: Marks, after: Marks }

// Returns none if this routine would replace no other's marks, so that there's nothing to ask.
pub fn Drawing.swap_for(self, routine: Routine) -> Swap? fails Fault {
  if notation.write(routine) == @plowman { return none }
  before = try @marks()
  after = marks_for(@fields(), routine, @years) else fail Fault.poor_crop
  Swap { before, after }
}

fn Drawing.fields(self) -> List<Acre> {
  List.filled_by(3, number => Acre { name: field_names[number], plot: @land[number].plot() })
}

fn marks_for(fields: [Acre], plowman: Routine, years: Years) -> Marks? {
  prize = try last_percents(fields, plowman, years).min()
  if prize < least_prize { return none }
  Marks { rent: prize - rent_below_prize, prize, par: plowman.card_count() }
}

// This plows every year of the lease, and so does `farm`. Neither is for a whole list of farms.
pub fn Drawing.marks(self) -> Marks? { marks_for(@fields(), farm.orders(@plowman), @years) }

pub fn Drawing.farm(self, id: Str) -> Farm {
  claim result.years == @years and result.fields.size == 3
  claim every number in 0..3 { result.fields[number].plot == @land[number].plot() }

  spec percents = last_percents(result.fields, result.plowman, @years)
  claim (result.marks is none) == percents.any(it => it < 50)
  claim if result.marks is some(marks) {
    percents.has(marks.prize)
      and percents.all(it => it >= marks.prize)
      and marks.rent == marks.prize - 10
      and marks.par == result.plowman.card_count()
  }

  // Nobody is sent a ribbon that can't be won.
  claim result.marks is none or result.plowman_ribbons() == 3

  Farm {
    id,
    name: @name,
    story: "",
    hint: none,
    years: @years,
    marks: @marks(),
    starter: Routine.empty(),
    plowman: farm.orders(@plowman),
    fields: @fields(),
  }
}

// The farm as it's put in a link. No part of a JSON object is one, so a cut is always noticed.
pub fn Drawing.packed(self) -> Text { codec.base64_with(json.encode(self), codec.base64_url_safe) }

pub fn Drawing.unpack(text: Str) -> Drawing? {
  bytes = try codec.from_base64_exact(text, codec.base64_url_safe)
  json.try_decode<Drawing>(try bytes.utf8())
}

pub proof fn a_link_holds_the_senders_farm(sent: Drawing) {
  claim Drawing.unpack(sent.packed()) == sent
}
