import ./helpers { depths, spot }

test "a plan gives the ground, the depths and the gate" {
  plot = Plot.read("####\n#.70#\n#>3#") else panic("unread")
  expect depths(plot.field) == "270 23" and plot.gate == spot(1, 2)
  expect plot.field.squares.count(square => square.is_cropland()) == 3
}

test "a plan needs a gate, a hedge all round, and room on the grid" {
  expect Plot.read("###\n#4#") is none
  expect Plot.read("###\n>4#") is none
  expect Plot.read("###\n#>444444444444444#") is none
}
