// A field as the player draws it. Only the functions in this file can change a sketch.
import json { Json }
import ./field { Square }
import ./grid { Spot }
import ./plan { Plot }

pub type Depth = Int where 0 <= it <= 9

pub type Paint = hedge | grass | cropland(Depth) | gate

// The symbol that stands for this paint in a plan.
fn Paint.symbol(self) -> Ascii {
  match self {
    :hedge => '#'
    :grass => '.'
    :cropland(depth) => Ascii('0' + depth)
    :gate => '>'
  }
}

fn paint_for(symbol: u8) -> Paint {
  match symbol {
    '0'..='9' => :cropland(symbol - '0')
    '.' => :grass
    '>' => :gate
    else => :hedge
  }
}

pub fn Paint.square(self) -> Square {
  claim result == match self {
    :hedge => Square { ground: :hedge, depth: 0 }
    :grass | :gate => Square { ground: :grass, depth: 2 }
    :cropland(depth) => Square { ground: :stubble, depth }
  }

  plan.square_for(@symbol())
}

// A plan's symbols, row after row. A sketch that's read from a save or a link has to meet these
// claims too, so it's always one that could have been drawn.
pub type Sketch { symbols: Text }
  claim @symbols.size == grid.area
  // allow(slow-guard): a sketch is small.
  claim every i in 0..grid.area { @symbols[i] is '#' | '.' | '>' | '0'..='9' }
  // allow(slow-guard): a sketch is small.
  claim every i in 0..grid.area { Spot.at(i).is_inner() or @symbols[i] == '#' }
  // There's just one gate.
  claim @symbols.bytes.has('>') and @symbols.bytes.find('>') == @symbols.bytes.find_last('>')

// Saves and links have the symbols under an older name.
pub Sketch is Json { symbols as "marks" }

pub fn Sketch.of(plot: Plot) -> Sketch {
  // A copy keeps every square in its place.
  claim every spot: Spot { result.at(spot) == paint_of(plot, spot) }

  symbols = List.filled_by(grid.area, i => paint_of(plot, Spot.at(i)).symbol())
  Sketch { symbols: Text.of(symbols) }
}

fn paint_of(plot: Plot, spot: Spot) -> Paint {
  square = plot.field.at(spot)
  match square.ground {
    _ if spot == plot.gate => :gate
    :hedge => :hedge
    :grass => :grass
    else => :cropland(Depth.of(square.depth) else panic("a plan's depths are digits"))
  }
}

pub fn Sketch.at(self, spot: Spot) -> Paint { paint_for(@symbols[spot.index()]) }

pub fn Sketch.gate(self) -> Spot {
  claim every spot: Spot { (@at(spot) == :gate) == (spot == result) }

  Spot.at(@symbols.bytes.find('>') else panic("every sketch has a gate"))
}

pub fn Sketch.has_cropland(self) -> Bool {
  claim result == any i in 0..grid.area { @at(Spot.at(i)) is :cropland(_) }

  @symbols.bytes.any(symbol => symbol.is_digit())
}

// The field that's played is the one that was drawn.
pub fn Sketch.plot(self) -> Plot {
  claim result.gate == @gate()
  claim every spot: Spot { result.field.at(spot) == @at(spot).square() }
  claim never panics

  Plot.of(@symbols.bytes.map(plan.square_for), @gate()) else panic("every sketch has its hedge")
}

// The outer ring and the gate take no paint. A gate that's put elsewhere leaves grass behind.
pub fn Sketch.paint(edit self, spot: Spot, paint: Paint) {
  spec takes_paint = spot.is_inner() and (old self).at(spot) != :gate
  claim every other: Spot {
    @at(other)
      == if takes_paint and other == spot {
        paint
      } else if takes_paint and paint == :gate and (old self).at(other) == :gate {
        Paint.grass
      } else {
        (old self).at(other)
      }
  }

  gate = @gate()
  if not spot.is_inner() or spot == gate { return }
  var symbols = @symbols.bytes.map(symbol => Ascii(symbol))
  if paint == :gate { symbols[gate.index()] = Paint.grass.symbol() }
  symbols[spot.index()] = paint.symbol()
  @symbols = Text.of(symbols)
}
