// The land on the drawing board, and the strokes that have been made on it.
import extra/undo
import ./drawing { FieldNumber, Land }
import ./grid { Spot }
import ./sketch { Paint, Sketch }

// Where the brush is, which may be off the grid.
pub data Place { column: Int, row: Int }

pub fn Place.of(spot: Spot) -> Place { Place { column: spot.column, row: spot.row } }

pub fn Place.spot(self) -> Spot? {
  Spot { column: try grid.Column.of(@column), row: try grid.Row.of(@row) }
}

// The field that's shown is part of a step, so that Undo turns to the one that it changes.
data Step { land: Land, shown: FieldNumber }

data Stroke { paint: Paint, before: Step, last: Place }

pub type Easel { now: Step, stroke: Stroke?, steps: undo.History<Step> }

pub fn Easel.new(land: Land) -> Easel {
  Easel { now: Step { land, shown: 0 }, stroke: none, steps: undo.History<Step>.new() }
}

pub fn Easel.land(self) -> Land { @now.land }
pub fn Easel.shown(self) -> FieldNumber { @now.shown }
pub fn Easel.sketch(self) -> Sketch { @now.land[@now.shown] }
pub fn Easel.can_undo(self) -> Bool { @steps.can_undo() }

pub fn Easel.show(edit self, number: FieldNumber) {
  @lift()
  @now.shown = number
}

// Begins a stroke, which goes on until the brush is lifted.
pub fn Easel.press(edit self, place: Place, paint: Paint) {
  @lift()
  @stroke = Stroke { paint, before: @now, last: place }
  @drag_to(place)
}

pub fn Easel.drag_to(edit self, place: Place) {
  stroke = @stroke else return
  edit sketch = @now.land[@now.shown]
  if stroke.paint != :gate {
    for spot in line(stroke.last, place) { sketch.paint(spot, stroke.paint) }
  } else if place.spot() is some(spot) and spot.is_inner() {
    // The gate is carried, or it would leave a trail of grass.
    sketch = copy stroke.before.land[stroke.before.shown]
    sketch.paint(spot, :gate)
  }

  @stroke = Stroke { ..stroke, last: place }
}

// A quick drag is heard only every few squares, so those between are filled in.
fn line(from: Place, to: Place) -> List<Spot> {
  (across, down) = (to.column - from.column, to.row - from.row)
  paces = max(max(across.abs(), down.abs()), 1)
  places = List.filled_by(paces + 1, pace => Place {
    column: from.column + (across * pace + paces / 2).floor_div(paces),
    row: from.row + (down * pace + paces / 2).floor_div(paces),
  })

  places.filter_map(place => place.spot())
}

pub fn Easel.lift(edit self) {
  stroke = @stroke.take() else return
  if stroke.before != @now { @steps.record(stroke.before) }
}

pub fn Easel.undo(edit self) {
  @lift()
  @steps.undo(edit @now)
}
