// The ox: how he moves, and what he can see.
import ./field { Field, Ground }
import ./grid { Heading, Offset, Spot }

pub type Order = walk | left | right | back | lower | lift

// The squares that the ox can look at. The diagonals are where his turns end.
pub table Look | onward: Offset | rightward: Offset {
  left         | 0              | -1
  ahead_left   | 1              | -1
  ahead        | 1              | 0
  ahead_right  | 1              | 1
  right        | 0              | 1
}

// A test on a card, such as "there is no hedge ahead".
pub data Check { ground: Ground, look: Look, is_negated: Bool = false }

pub data Ox { spot: Spot, heading: Heading = :east, is_plowing: Bool = false }

// The ox in a field.
pub type Team { pub readonly field: Field, pub readonly ox: Ox }
  claim @field.is_open(@ox.spot)

pub fn Team.new(take field: Field, ox: Ox) -> Team {
  require field.is_open(ox.spot)

  Team { field, ox }
}

pub fn Team.looks_at(self, look: Look) -> Spot {
  claim result.touches(@ox.spot)

  @ox.spot.beside(@ox.heading, look.onward, look.rightward)
}

pub fn Team.answer(self, check: Check) -> Bool {
  (@field.at(@looks_at(check.look)).ground == check.ground) != check.is_negated
}

// However two fields differ, a check can't tell them apart if the ground next to the ox is alike.
pub proof fn checks_see_only_adjacent_ground(one: Team, other: Team, check: Check) {
  require one.ox == other.ox
  require every spot: Spot {
    if spot.touches(one.ox.spot) { one.field.at(spot).ground == other.field.at(spot).ground }
  }

  claim one.answer(check) == other.answer(check)
}

// Returns false, and stays where he is, if the hedge is in the way.
pub fn Team.obey(edit self, order: Order) -> Bool {
  claim @field.total_soil == old @field.total_soil
  claim if not result { identical(self, old self) }

  // No soil moves unless the plow is down.
  claim if not old @ox.is_plowing {
    every spot: Spot { @field.at(spot).depth == (old self).field.at(spot).depth }
  }

  // A turn is never made on the spot. It ends a square ahead, and a square to that side.
  claim if result and order == :right { @ox.spot == (old self).looks_at(:ahead_right) }
  claim if result and order == :left { @ox.spot == (old self).looks_at(:ahead_left) }

  // Only the hedge stops him, and a plow that's walked onto cropland throws its soil to his right.
  spec ahead = (old self).looks_at(:ahead)
  spec beside = (old self).looks_at(:ahead_right)
  spec before = old @field
  claim if order == :walk { result == before.is_open(ahead) }
  claim if order == :right { result == (before.is_open(ahead) and before.is_open(beside)) }
  claim if order == :walk and old @ox.is_plowing and before.at(ahead).is_cropland() {
    thrown = min(before.at(ahead).depth, 1)
    @field.at(ahead).depth == before.at(ahead).depth - thrown
      and @field.at(beside).depth == before.at(beside).depth + thrown
  }

  match order {
    :walk => return @walk()
    :left => return @turn(@ox.heading.left())
    :right => return @turn(@ox.heading.right())
    :back => return @back_up()
    :lower => @ox.is_plowing = true
    :lift => @ox.is_plowing = false
  }

  true
}

// The hooves go first and the plow follows, so plowing a furrow again also tramples it.
fn Team.walk(edit self) -> Bool {
  next = @ox.spot.step(@ox.heading)
  if not @field.is_open(next) { return false }

  @ox.spot = next
  @field.tread(next)
  if @ox.is_plowing and @field.at(next).is_cropland() { @field.plow(next, @ox.heading) }
  true
}

// A turn takes two paces, one straight on and one the new way, and there must be room for both.
fn Team.turn(edit self, heading: Heading) -> Bool {
  corner = @ox.spot.step(@ox.heading)
  if not @field.is_open(corner) or not @field.is_open(corner.step(heading)) { return false }

  _ = @walk()
  @ox.heading = heading
  @walk()
}

// A plow can't cut backward.
fn Team.back_up(edit self) -> Bool {
  behind = @ox.spot.beside(@ox.heading, -1, 0)
  if not @field.is_open(behind) { return false }

  @ox.spot = behind
  @field.tread(behind)
  true
}
