test "a leg with no length, such as a wait for a lift, is all at its start" {
  spot = Point { x: 5, y: 5 }
  expect nearest_point(Leg { to: 1, par: 4s, path: [spot, spot] }, spot).along == 0s
}
