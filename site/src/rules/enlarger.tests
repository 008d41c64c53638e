test "halfway up, a card is half size and its edge is as wide as the lens's opening" {
  enlarger = Enlarger { print_length: 240, card_height: 50, lens: :mm80, aperture: :f8 }
  expect enlarger.cell_on_card() == 1.0
  expect enlarger.soft_edge() == 10.0
  expect enlarger.blur_radius() == 2.5
}

test "on the paper, a card is full size and its edge is sharp" {
  enlarger = Enlarger { print_length: 240, card_height: 0 }
  expect enlarger.cell_on_card() == 2.0
  expect enlarger.soft_edge() == 0.0
}
