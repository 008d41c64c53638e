import ./ladder { Ladder }
import ./stops { Level, unit_ratio }
import ./timer { Timer }

fn lines_of(plan: Plan, limit: Limit) -> List<Text> {
  sheet_rows(plan, limit)
    .map(row => "{row.title}, {row.purpose}, {row.times.join(" + ")}, {row.total}")
}

test "a step that rounds to nothing keeps its letter, and says to skip it" {
  plan = Plan([0], Ladder { levels: [-12, 0, 2, 12] }, Timer { base: 20, tick: :second })
  expect lines_of(plan, each(Limit.all)) == [
    "Base exposure, No card, 1 s, 1 s",
    "Card A, Dodge at −1, 1 s, 2 s",
    "Card B, Too short, so skip it, 0 s, 2 s",
    "Card C, Burn to +1, 2 s, 4 s",
  ]
}

test "a shared step keeps its one row and its whole total, and counts every run" {
  plan = Plan([0], Ladder { levels: [0, 6, 24, 36] }, Timer { base: 605, tick: :half })

  // The steps are 60.5, 25.0, 156.5 and 242.0 s.
  expect lines_of(plan, :s60) == [
    "Base exposure, No card, 1 × 30.5 s + 1 × 30.0 s, 60.5 s",
    "Card A, Burn to +½, 25.0 s, 85.5 s",
    "Card B, Burn to +2, 1 × 52.5 s + 2 × 52.0 s, 242.0 s",
    "Card C, Burn to +3, 4 × 48.5 s + 1 × 48.0 s, 484.0 s",
  ]
}

test "each of eight cards has its own letter, and says what it's for" {
  levels: List<Level> = [-24, -18, -12, 0, 6, 12, 18, 24, 36]
  rows = sheet_rows(Plan(levels, Ladder { levels }, Timer {}), :unlimited)
  expect rows.map(row => "{row.title}, {row.purpose}") == [
    "Base exposure, No card", "Card A, Dodge at −2", "Card B, Dodge at −1½", "Card C, Dodge at −1",
    "Card D, Burn to +½", "Card E, Burn to +1", "Card F, Burn to +1½", "Card G, Burn to +2",
    "Card H, Burn to +3",
  ]
}

test "a cell's sum has just the steps that reach it, as the timer shows them" {
  levels: List<Level> = [-12, 0, 12]
  plan = Plan(levels, Ladder { levels }, Timer { base: 70, tick: :half })
  expect sum_text(plan, 0) == "Base 3.5 s"
  expect sum_text(plan, 2) == "Base 3.5 s + A 3.5 s + B 7.0 s = 14.0 s"
}

test "soft light is given to a tenth of a second on any timer, unless that's the sum" {
  plan = Plan([0], Ladder { levels: [0] }, Timer { base: 60, tick: :second })
  expect [594, 596, 600, 604, 606].map(it => soft_text(plan, 0, ExactTime(it * unit_ratio / 10)))
    == [", about 5.9 s with soft edges", "", "", "", ", about 6.1 s with soft edges"]
}
