test "halfway up, a card is half size and its edge is as wide as the lens's opening" {
  projection = Enlarger { print_length: 240, lens: :mm80, aperture: :f8 }.projection_from(50)
  expect projection.cell_on_card() == 1.0
  expect projection.soft_edge() == 10.0
  expect projection.blur_radius() == 2.5
}

test "on the paper, a card is full size and its edge is sharp" {
  projection = Enlarger { print_length: 240 }.projection_from(0)
  expect projection.cell_on_card() == 2.0
  expect projection.soft_edge() == 0.0
}

test "the soft edge is the lens's opening, projected past the card's edge" (
  projection: Projection,
) {
  enlarger = projection.enlarger
  length =
    enlarger.lens.name.replace("mm", "").to_float() else panic("a lens is named for its length")
  f_number = enlarger.aperture.label.replace("f/", "").to_float() else panic("a label has a number")
  expect enlarger.aperture.label.replace("/", "").replace(".", "_") == enlarger.aperture.name

  // The rays from the two sides of the lens cross at the card, so the triangles are similar.
  (below, above) = (F64(projection.height), F64(100 - projection.height))
  expect (projection.soft_edge() * above).is_near(length / f_number * below, 0.000001)
  expect (projection.cell_on_card() * 120.0 / above * 100.0).is_near(
    F64(enlarger.print_length),
    0.000001,
  )
}
