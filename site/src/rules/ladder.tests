test "a level takes the nearest rung, and the lighter one if it's halfway" {
  ladder = Ladder { levels: [-12, 0, 12] }
  levels: List<Level> = [-24, -7, -6, -5, 5, 6, 7, 36]
  expect levels.map(level => ladder.rung_for(level)) == [0, 0, 0, 1, 1, 1, 2, 2]
}
