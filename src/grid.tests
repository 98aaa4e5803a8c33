test "the marker in the way is the one that's nearest in a straight line, in any direction" {
  // These are the places of two markers, as seen from a pixel that overlaps them both.
  (nearer, farther) = each(
    ((0, -7), (0, 9)),
    ((2, -5), (-1, 9)),
    ((-6, -6), (0, 9)),  // It's nearer, though its two distances add up to more.
    ((0, -8), (7, 7)),   // It's nearer, though it's further up than the other is either way.
  )
  (is_flipped, is_turned) = (each(false, true), each(false, true))
  var grid = Grid(10)
  for (across, down) in [farther, nearer] {
    flipped = if is_flipped { -down } else { down }
    (x, y) = if is_turned { (flipped, across) } else { (across, flipped) }
    grid.add(Pixel { x: 50 + x, y: 50 + y })
  }

  expect grid.find_overlap(Pixel { x: 50, y: 50 }) == 1
}
