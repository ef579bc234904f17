import ./helpers { depths, plot_of, spot }

fn after_plowing_the_middle(heading: Heading) -> Text {
  var field = plot_of([">44", "444", "444"]).field
  field.plow(spot(2, 2), heading)
  depths(field)
}

test "soil goes to the right, whichever way the plow is heading" {
  expect after_plowing_the_middle(:east) == "244 434 454"
  expect after_plowing_the_middle(:south) == "244 534 444"
  expect after_plowing_the_middle(:west) == "254 434 444"
  expect after_plowing_the_middle(:north) == "244 435 444"
}

test "a bare square is plowed, but has nothing to pass" {
  var field = plot_of([">0", ".4"]).field
  field.plow(spot(2, 1), :east)
  expect depths(field) == "20 24" and field.at(spot(2, 1)).ground == :furrow
}

test "soil that's thrown at the hedge stays under it" {
  var field = plot_of([">4"]).field
  field.plow(spot(2, 1), :east)
  expect field.at(spot(2, 2)) == Square { ground: :hedge, depth: 1 }
  expect field.total_soil == 6
}

test "only a furrow is trampled, and winter mends it but leaves the soil" {
  var field = plot_of([">4", ".4"]).field
  field.tread(spot(2, 1))
  field.plow(spot(2, 1), :east)
  field.tread(spot(2, 1))
  expect field.at(spot(2, 1)).tramplings == 1
  expect field.next_spring().at(spot(2, 1)) == Square { ground: :stubble, depth: 3 }
}
