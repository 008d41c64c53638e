import ./ladder { Ladder }
import ./stops { Level }
import ./timer { Timer }

test "a step that rounds to nothing keeps its letter, and says to skip it" {
  plan = Plan([0], Ladder { levels: [-12, 0, 2, 12] }, Timer { base: 20, tick: :second })
  expect sheet_rows(plan).map(row => "{row.title}, {row.purpose}, {row.time}, {row.total}") == [
    "Base exposure, No card, 1 s, 1 s",
    "Card A, Dodge at −1, 1 s, 2 s",
    "Card B, Too short, so skip it, 0 s, 2 s",
    "Card C, Burn to +1, 2 s, 4 s",
  ]
}

test "each of eight cards has its own letter, and says what it's for" {
  levels: List<Level> = [-24, -18, -12, 0, 6, 12, 18, 24, 36]
  rows = sheet_rows(Plan(levels, Ladder { levels }, Timer {}))
  expect rows.map(row => "{row.title}, {row.purpose}") == [
    "Base exposure, No card", "Card A, Dodge at −2", "Card B, Dodge at −1½", "Card C, Dodge at −1",
    "Card D, Burn to +½", "Card E, Burn to +1", "Card F, Burn to +1½", "Card G, Burn to +2",
    "Card H, Burn to +3",
  ]
}

test "a cell's sum has just the steps that reach it, as the timer shows them" {
  levels: List<Level> = [-12, 0, 12]
  plan = Plan(levels, Ladder { levels }, Timer { base: 70, tick: :half })
  expect sum_text(plan, 0) == "Base 3.5 s"
  expect sum_text(plan, 2) == "Base 3.5 s + A 3.5 s + B 7.0 s = 14.0 s"
}

test "soft light is given to a tenth of a second on any timer, unless that's the sum" {
  plan = Plan([0], Ladder { levels: [0] }, Timer { base: 60, tick: :second })
  expect [594, 596, 600, 604, 606].map(it => soft_text(plan, 0, it * unit_ratio / 10))
    == [", about 5.9 s with soft edges", "", "", "", ", about 6.1 s with soft edges"]
}
