// The ox: how he moves, and what he can see.
import json { Json }
import ./field { Count, Field }
import ./grid { Heading, Offset, Spot }
import ./water

must only panic explicitly

pub type Order = walk | left | right | back | lower | lift

// The squares that the ox can look at. The diagonals are where his turns end.
pub table Look | onward: Offset | rightward: Offset {
  left         | 0              | -1
  ahead_left   | 1              | -1
  ahead        | 1              | 0
  ahead_right  | 1              | 1
  right        | 0              | 1
}

// What he can look for. A square that's under a puddle is still grass, stubble or furrow.
pub type Sight = hedge | grass | stubble | furrow | puddle

// A test on a card, such as "there is no hedge ahead".
pub data Check { sight: Sight, look: Look, is_negated: Bool = false }

// Routines were being saved when he could only look for ground.
pub Check is Json { sight as "ground" }

pub data Ox { spot: Spot, heading: Heading = :east, is_plowing: Bool = false }

// The ox in a field, in one year. The rain falls once, before he starts, and `rain` has how deep it
// stands on each square. Nothing that he does changes that.
pub type Team { pub readonly field: Field, pub readonly ox: Ox, pub readonly rain: List<Count> }
  claim @field.is_open(@ox.spot)
  claim @rain.size == grid.area
  claim every spot: Spot { @field.is_open(spot) or @rain[spot.index()] == 0 }

pub fn Team.new(take field: Field, ox: Ox) -> Team {
  require field.is_open(ox.spot)
  claim result.field == field and result.ox == ox
  claim result.rain == water.puddles(field)

  Team { rain: water.puddles(field), field, ox }
}

pub fn Team.is_wet(self, spot: Spot) -> Bool { @rain[spot.index()] > 0 }

pub fn Team.looks_at(self, look: Look) -> Spot {
  claim result.touches(@ox.spot)
  claim result == match look {
    :left => @ox.spot.step(@ox.heading.left())
    :ahead_left => @ox.spot.beside(@ox.heading, 1, -1)
    :ahead => @ox.spot.step(@ox.heading)
    :ahead_right => @ox.spot.beside(@ox.heading, 1, 1)
    :right => @ox.spot.step(@ox.heading.right())
  }

  @ox.spot.beside(@ox.heading, look.onward, look.rightward)
}

pub fn Team.answer(self, check: Check) -> Bool {
  spec spot = @looks_at(check.look)
  spec seen = @field.at(spot).ground
  spec is_there = match check.sight {
    :hedge => seen == :hedge
    :grass => seen == :grass
    :stubble => seen == :stubble
    :furrow => seen == :furrow
    :puddle => @rain[spot.index()] > 0
  }

  claim result == if check.is_negated { not is_there } else { is_there }

  @sees(check.sight, @looks_at(check.look)) != check.is_negated
}

fn Team.sees(self, sight: Sight, spot: Spot) -> Bool {
  match (sight, @field.at(spot).ground) {
    (:puddle, _) => @is_wet(spot)
    (:hedge, :hedge) | (:grass, :grass) | (:stubble, :stubble) | (:furrow, :furrow) => true
    else => false
  }
}

// However two fields differ, a check can't tell them apart if the squares next to the ox are alike.
pub proof fn checks_see_only_adjacent_ground(one: Team, other: Team, check: Check) {
  require one.ox == other.ox
  require every spot: Spot {
    if spot.touches(one.ox.spot) {
      one.field.at(spot).ground == other.field.at(spot).ground
        and one.is_wet(spot) == other.is_wet(spot)
    }
  }

  claim one.answer(check) == other.answer(check)
}

// Returns false, and stays where he is, if the hedge is in the way.
pub fn Team.obey(edit self, order: Order) -> Bool {
  claim @field.total_soil == old @field.total_soil
  claim @rain == old @rain
  claim if not result { identical(self, old self) }

  spec before = old @field
  spec start = old @ox
  spec ahead = start.spot.beside(start.heading, 1, 0)
  spec behind = start.spot.beside(start.heading, -1, 0)

  // A turn is never made on the spot. It ends a square ahead, and a square to that side.
  spec is_turn = order is :left | :right
  spec turned = if order == :left { start.heading.left() } else { start.heading.right() }
  spec turn_end = start.spot.beside(start.heading, 1, if order == :left { -1 } else { 1 })
  claim if result and order == :right { @ox.spot == (old self).looks_at(:ahead_right) }
  claim if result and order == :left { @ox.spot == (old self).looks_at(:ahead_left) }

  // Only the hedge stops him.
  claim result == match order {
    :walk => before.is_open(ahead)
    :left | :right => before.is_open(ahead) and before.is_open(turn_end)
    :back => before.is_open(behind)
    :lower | :lift => true
  }

  // Where he ends up, which way he faces, and whether the plow is down.
  claim if result {
    @ox == match order {
      :walk => Ox { ..start, spot: ahead }
      :left | :right => Ox { ..start, spot: turn_end, heading: turned }
      :back => Ox { ..start, spot: behind }
      :lower => Ox { ..start, is_plowing: true }
      :lift => Ox { ..start, is_plowing: false }
    }
  }

  // He tramples each furrow that he steps on, once, and nothing else.
  spec goes_ahead = result and (order == :walk or is_turn)
  claim every spot: Spot {
    is_stepped_on = (goes_ahead and spot == ahead) or (spot == @ox.spot and spot != start.spot)
    @field.at(spot).tramplings
      == before.at(spot).tramplings + Int(is_stepped_on and before.at(spot).ground == :furrow)
  }

  // With the plow down, he plows the cropland that he goes forward onto, and nothing else.
  spec plows_first = goes_ahead and start.is_plowing and before.at(ahead).is_cropland()
  spec plows_second = result and is_turn and start.is_plowing and before.at(turn_end).is_cropland()
  claim every spot: Spot {
    is_plowed = (plows_first and spot == ahead) or (plows_second and spot == turn_end)
    @field.at(spot).ground == if is_plowed { :furrow } else { before.at(spot).ground }
  }

  // Each of those passes one unit to his right at the time, if it has any, and no other soil moves.
  // A right turn's second square has just been thrown the first one's.
  spec first_lands = start.spot.beside(start.heading, 1, 1)
  spec first_unit = Int(plows_first and before.at(ahead).depth > 0)
  spec second_depth = before.at(turn_end).depth
    + if turn_end == first_lands { first_unit } else { 0 }
  spec second_throws = plows_second and second_depth > 0
  claim every spot: Spot {
    first = first_unit * (Int(spot == first_lands) - Int(spot == ahead))
    second = if second_throws {
      Int(spot == turn_end.beside(turned, 0, 1)) - Int(spot == turn_end)
    } else {
      0
    }

    @field.at(spot).depth == before.at(spot).depth + first + second
  }

  // So no soil moves while the plow is up, or while he backs up with it down.
  claim if not start.is_plowing or order is :back | :lower | :lift {
    every spot: Spot { @field.at(spot).depth == before.at(spot).depth }
  }

  match order {
    :walk => return @walk()
    :left => return @turn(@ox.heading.left())
    :right => return @turn(@ox.heading.right())
    :back => return @back_up()
    :lower => @ox.is_plowing = true
    :lift => @ox.is_plowing = false
  }

  true
}

// The hooves go first and the plow follows, so plowing a furrow again also tramples it.
fn Team.walk(edit self) -> Bool {
  next = @ox.spot.step(@ox.heading)
  if not @field.is_open(next) { return false }

  @ox.spot = next
  @field.tread(next)
  if @ox.is_plowing and @field.at(next).is_cropland() { @field.plow(next, @ox.heading) }
  true
}

// A turn takes two paces, one straight on and one the new way, and there must be room for both.
fn Team.turn(edit self, heading: Heading) -> Bool {
  corner = @ox.spot.step(@ox.heading)
  if not @field.is_open(corner) or not @field.is_open(corner.step(heading)) { return false }

  _ = @walk()
  @ox.heading = heading
  @walk()
}

// A plow can't cut backward.
fn Team.back_up(edit self) -> Bool {
  behind = @ox.spot.beside(@ox.heading, -1, 0)
  if not @field.is_open(behind) { return false }

  @ox.spot = behind
  @field.tread(behind)
  true
}
