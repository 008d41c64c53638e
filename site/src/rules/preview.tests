import ./stops { unit_ratio }

const square = Grid { columns: 2, rows: 2 }

test "the base time prints every gray as it is" {
  picture = Picture { grid: square, grays: List.filled_by(256, gray => u8(gray)) }
  rgba = develop(picture, Light.even(square))
  for pixel, gray in picture.grays {
    expect rgba[pixel * 4..pixel * 4 + 4] == [gray, gray, gray, 255]
  }
}

test "more light prints darker, and none leaves the paper white" {
  picture = Picture { grid: square, grays: List.filled(256, u8(128)) }
  light = [100, 200, 50, 0].map(tenths => ExactTime(tenths * unit_ratio))
  rgba = develop(picture, Light(square, light, Timer { base: 100, tick: :half }))
  expect [0, 15, 240, 255].map(corner => rgba[corner * 4]) == [128, 66, 190, 255]
}
