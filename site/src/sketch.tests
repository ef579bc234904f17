import ./farms
import ./helpers { depths, plot_of, spot }

test "a copy of any of the eight farms' fields keeps every square in its place" {
  for farm in farms.all {
    for acre in farm.fields { expect Sketch.of(acre.plot).plot() == acre.plot }
  }
}

test "the gate and the outer ring take no paint" (paint: Paint) {
  before = Sketch.of(plot_of([">47"]))
  var after = copy before
  for place in [spot(1, 1), spot(0, 1), spot(15, 4), spot(3, 0), spot(3, 10)] {
    after.paint(place, paint)
  }

  expect after == before
}

test "the gate makes its square grass, and leaves grass behind" {
  var sketch = Sketch.of(plot_of([">47"]))
  sketch.paint(spot(3, 1), :gate)
  sketch.paint(spot(14, 9), :gate)
  expect depths(sketch.plot().field) == "242 2" and sketch.plot().gate == spot(14, 9)
  expect sketch.has_cropland()
  sketch.paint(spot(2, 1), :gate)
  expect not sketch.has_cropland()
  sketch.paint(spot(1, 1), :cropland(0))
  expect sketch.has_cropland()
}

test "a sketch that couldn't have been drawn can't be read" {
  sketch = Sketch.of(plot_of([">47"]))
  text = json.encode(sketch)
  expect json.try_decode<Sketch>(text) == sketch
  for row in ["#.47", "#>>7", "#>4", "#>477", "#>x7", "#>é", "4>47", ">.47"] {
    expect json.try_decode<Sketch>(text.replace("#>47", row)) is none
  }
}
