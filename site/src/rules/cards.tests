import ./ladder { Ladder }
import ./stops { Level }
import ./timer { Timer }

fn card_for(spot: Level) -> Card {
  painted: List<Level> = List.filled_by(25, cell => if cell == 12 { spot } else { 0 })
  plan = Plan(painted, Ladder { levels: [min(spot, 0), max(spot, 0)] }, Timer {})
  cards_of(plan, Grid { columns: 5, rows: 5 }, 6)[0]
}

test "a dodged spot is a piece on a wire, and a burned one is a hole in a larger card" {
  expect card_for(-12).describe(Enlarger { print_length: 480, card_height: 25 })
    == "3 × 3 mm, 1 piece on a wire"
  expect card_for(12).describe(Enlarger { print_length: 120, card_height: 70 }) == "5 × 5 mm"
}

test "a card's margin is wider than the light can leak" (enlarger: Enlarger) {
  expect F64(margin_for(enlarger)) * enlarger.cell_on_print() > enlarger.soft_edge() / 2.0
}
