import ./geometry { heading }

expect Ellipse.circle(1000.0).size() == 1_414_214
expect Ellipse.circle(1000.0).inflated(4.0).size() == 2_828_427

test "a measurement shortens only the axis that it's along" {
  bearing = each(100, 300, 900, 1350, 1700)

  // This measurement is worth three of the circle, which halves that axis.
  variance = (1000.0 / deviations_for_95_percent).powi(2) / 3.0
  ellipse = Ellipse.circle(1000.0).narrowed(heading(bearing).turned_right(), variance)
  axes = ellipse.axes()
  expect axes.major.is_near(1000.0, 1e-6) and axes.minor.is_near(500.0, 1e-6)
  expect axes.direction.is_near(F64(bearing) / 10.0, 1e-6)
  expect ellipse.size() == 1_118_034
}

test "solve undoes weigh" (bearing: geometry.Bearing, place: geometry.Place) {
  ellipse = Ellipse.circle(1000.0).narrowed(heading(bearing), 100.0)
  expect (ellipse.solve(ellipse.weigh(place.vector())) - place.vector()).length() < 1e-3
}
