type Offset = Int where 0 <= it <= 6

test "each cell of any frames is listed once, even at the sheet's corners" (
  corners: List<(Offset, Offset, Offset, Offset)>,
) {
  origin = each(-reach, 0, reach - 6)
  frames = corners.map(
    ((a, b, c, d)) => Frame.between(
      Cell { x: origin + a, y: origin + b },
      Cell { x: origin + c, y: origin + d },
    )
  )
  named = Set.of(frames.flat_map(frame => frame.cells()))
  listed = cells_in(frames)
  expect Set.of(listed) == named and listed.size == named.size
}
