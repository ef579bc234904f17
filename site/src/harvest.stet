// What a field gives at the end of a year.
import ./field { Count, Field, Square }
import ./water
import ./grid

must only panic explicitly

// A square gives a sheaf for each unit of soil, up to this many.
pub const full_crop = 4

pub type Sheaves = Int where 0 <= it <= full_crop

// Only a furrow is sown. A puddle halves its crop, and then each trampling costs a sheaf.
pub fn sheaves_from(square: Square, is_puddled: Bool) -> Sheaves {
  claim result <= square.depth
  claim if square.ground != :furrow { result == 0 }
  claim (result == full_crop)
    == (square.ground == :furrow
      and square.depth >= full_crop
      and not is_puddled
      and square.tramplings == 0)

  if square.ground != :furrow { return 0 }
  grown = min(square.depth, full_crop)
  standing = if is_puddled { grown / 2 } else { grown }
  max(standing - square.tramplings, 0)
}

// A sown square's crop goes by its depth, its drainage and its trampling, and by nothing else. It's
// never the worse for having more soil, less water or fewer hooves.
pub proof fn better_ground_never_gives_less(good: Square, poor: Square, wet: Bool, wetter: Bool) {
  require good.ground == :furrow and poor.ground == :furrow
  require good.depth >= poor.depth and good.tramplings <= poor.tramplings and (wetter or not wet)
  claim sheaves_from(good, wet) >= sheaves_from(poor, wetter)
}

// The size of every crop, built up from that of a dry square that nothing has stepped on.
pub proof fn each_loss_has_its_price(square: Square, wet: Bool) {
  require square.ground == :furrow

  spec untrampled = Square { ..square, tramplings: 0 }
  claim sheaves_from(untrampled, false) == min(square.depth, 4)
  claim sheaves_from(untrampled, true) == sheaves_from(untrampled, false) / 2
  claim sheaves_from(square, wet) == max(sheaves_from(untrampled, wet) - square.tramplings, 0)
}

// A square, how deep the puddle on it is, and what it gives if it's reaped like that.
pub type Patch {
  pub readonly square: Square,
  pub readonly water: Count,
  pub readonly sheaves: Sheaves,
}
  claim @sheaves == sheaves_from(@square, @water > 0)

pub fn Patch.new(square: Square, water: Count) -> Patch {
  Patch { square, water, sheaves: sheaves_from(square, water > 0) }
}

// `puddles` has how deep the water is on each square.
pub fn patches_of(field: Field, puddles: [Count]) -> List<Patch> {
  require puddles.size == grid.area

  var patches = List<Patch>()
  for i, square in field.squares { patches.push(Patch(square, puddles[i])) }
  patches
}

pub fn Patch.is_missed(self) -> Bool { @square.ground == :stubble }
pub fn Patch.is_trampled(self) -> Bool { @square.tramplings > 0 }
pub fn Patch.is_puddled(self) -> Bool { @water > 0 and @square.is_cropland() }
pub fn Patch.is_thin(self) -> Bool { @square.ground == :furrow and @square.depth < full_crop }

// The player is told of every loss, and is never blamed for a full crop or for wet grass.
pub proof fn every_loss_is_shown(patch: Patch) {
  spec is_shown = patch.is_missed() or patch.is_thin() or patch.is_puddled() or patch.is_trampled()
  claim if patch.square.ground is :stubble | :furrow { is_shown == (patch.sheaves < 4) }
  claim if patch.square.ground is :grass | :hedge {
    not patch.is_missed() and not patch.is_thin() and not patch.is_puddled()
  }
}

pub data Harvest { patches: List<Patch> }

pub fn Harvest.of(field: Field) -> Harvest {
  claim result.patches.size == field.squares.size
  claim every i, patch in result.patches { patch.square == field.squares[i] }
  claim result.patches.sum(patch => patch.square.depth) == field.total_soil
  claim every i, patch in result.patches {
    patch.water == max(water.levels(field)[i] - field.squares[i].depth, 0)
  }

  Harvest { patches: patches_of(field, water.puddles(field)) }
}

pub fn Harvest.sheaves(self) -> Int { @patches.sum(patch => patch.sheaves) }

pub fn Harvest.most_sheaves(self) -> Int {
  full_crop * @patches.count(patch => patch.square.is_cropland())
}

// This is rounded down, so that 100 means that not a sheaf was lost.
pub fn Harvest.percent(self) -> Int {
  spec reaped = @patches.sum(patch => patch.sheaves)
  spec most = 4 * @patches.count(patch => patch.square.ground is :stubble | :furrow)
  claim 0 <= result <= 100
  claim if most > 0 { result * most <= 100 * reaped < (result + 1) * most } else { result == 0 }
  claim (result == 100)
    == (most > 0
      and every patch in @patches { patch.sheaves == 4 or patch.square.ground is :grass | :hedge })

  if @most_sheaves() == 0 { 0 } else { 100 * @sheaves() / @most_sheaves() }
}
