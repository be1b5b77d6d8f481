import ./geometry { heading }

expect Ellipse.circle(1000.0).size() == 1_414_214
expect Ellipse.circle(1000.0).inflated(4.0).size() == 2_828_427

test "a measurement shortens only the axis that it's along" {
  bearing = each(100, 300, 900, 1350, 1700)

  // This measurement is worth three of the circle, which halves that axis.
  variance = (1000.0 / deviations_for_95_percent).powi(2) / 3.0
  ellipse = Ellipse.circle(1000.0).narrowed(heading(bearing).turned_right(), variance)
  axes = ellipse.axes()
  expect axes.major.is_near(1000.0, 1e-6) and axes.minor.is_near(500.0, 1e-6)
  expect axes.direction.is_near(F64(bearing) / 10.0, 1e-6)
  expect ellipse.size() == 1_118_034
}

test "a measurement leaves the size that it was expected to" (
  first: geometry.Bearing,
  second: geometry.Bearing,
) {
  ellipse = Ellipse.circle(5000.0).narrowed(heading(first), 2500.0)
  expected = ellipse.size_if_narrowed(heading(second), 900.0)
  expect (ellipse.narrowed(heading(second), 900.0).size() - expected).abs() <= 1
}

test "solve undoes weigh" (bearing: geometry.Bearing, place: geometry.Place) {
  ellipse = Ellipse.circle(1000.0).narrowed(heading(bearing), 100.0)
  expect (ellipse.solve(ellipse.weigh(place.vector())) - place.vector()).length() < 1e-3
}

test "a scatter's ellipse has its standard deviations" {
  along = heading(300) * 200.0
  across = heading(1200) * 20.0
  axes = Ellipse.of_scatter([(along, 0.25), (-along, 0.25), (across, 0.25), (-across, 0.25)]).axes()
  deviations = deviations_for_95_percent * 0.5.sqrt()
  expect axes.major.is_near(200.0 * deviations, 1e-3)
    and axes.minor.is_near(20.0 * deviations, 1e-3)
  expect axes.direction.is_near(30.0, 1e-6)
}

test "a scatter that's a line or a point still has an ellipse" (place: geometry.Place) {
  ellipse = Ellipse.of_scatter([(place.vector(), 0.5), (-place.vector(), 0.5)])
  length = deviations_for_95_percent * place.vector().length()
  expect ellipse.axes().major.is_near(length, 0.01 + length / 1000.0) and ellipse.size() > 0
}

test "an ellipse is stretched to another's length, and never shrunk" {
  long = Ellipse.circle(1000.0).narrowed(heading(1200), 1.0)
  axes = Ellipse.circle(100.0).as_long_as(long).axes()
  expect axes.major.is_near(1000.0, 1e-3) and axes.minor.is_near(100.0, 1e-3)
  expect axes.direction.is_near(30.0, 1e-6)
  expect Ellipse.circle(2000.0).as_long_as(long) == Ellipse.circle(2000.0)
}
