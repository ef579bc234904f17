import ./helpers { copy_of, depths, plot_of, spot }

fn small_easel() -> Easel {
  sketch = Sketch.of(plot_of([">4444", ".4444", ".4444"]))
  Easel([sketch, sketch, sketch])
}

fn draw(edit easel: Easel, paint: Paint, places: [(Int, Int)]) {
  for i, (column, row) in places {
    if i == 0 { easel.press(Place { column, row }, paint) }
    easel.drag_to(Place { column, row })
  }

  easel.lift()
}

test "a quick drag paints every square on its way, and none while it's off the board" {
  var easel = small_easel()
  draw(edit easel, :cropland(7), [(3, 2), (-4, 2), (-4, -9), (5, -9), (5, 3)])
  easel.drag_to(Place { column: 2, row: 3 })
  expect depths(easel.sketch().plot().field) == "24447 77747 24447"
}

test "a gate that's dragged changes only the square where it's put down" {
  var easel = small_easel()
  draw(edit easel, :gate, [(2, 2), (3, 2), (5, 2), (5, 0)])
  expect depths(easel.sketch().plot().field) == "24444 24442 24444"
  expect easel.sketch().gate() == spot(5, 2)
}

test "a line joins its ends with no gap" (from: Spot, to: Spot) {
  spots = line(Place.of(from), Place.of(to))
  expect spots.first() == from and spots.last() == to
  for i in 1..spots.size { expect from == to or spots[i - 1].touches(spots[i]) }
}

test "Undo takes back each stroke that changed something, and shows its field" (
  strokes: [(FieldNumber, Paint, Spot, Spot); 6],
) {
  var easel = Easel(copy_of(4).land), earlier = List<(Land, Int)>()
  for (number, paint, from, to) in strokes {
    before = easel.land()
    easel.show(number)
    draw(edit easel, paint, [(from.column, from.row), (to.column, to.row)])
    for other in 0..3 {
      expect other == number or easel.land()[other] == before[other]
    }

    if easel.land() != before { earlier.push((before, number)) }
  }

  for (land, number) in earlier.reversed() {
    easel.undo()
    expect easel.land() == land and easel.shown() == number
  }

  expect not easel.can_undo()
}
