import ./ladder { Ladder }
import ./timer { Timer }

test "a step that rounds to nothing keeps its letter, and says to skip it" {
  plan = Plan([0], Ladder { levels: [-12, 0, 2, 12] }, Timer { base: 20, tick: :second })
  expect sheet_rows(plan).map(row => "{row.title}, {row.purpose}, {row.time}, {row.total}") == [
    "Base exposure, No card, 1 s, 1 s",
    "Card A, Dodge at −1, 1 s, 2 s",
    "Card B, Too short, so skip it, 0 s, 2 s",
    "Card C, Burn to +1, 2 s, 4 s",
  ]
}
