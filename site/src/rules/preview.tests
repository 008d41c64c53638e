test "softening matches a plain average over a disc" (amounts: [u8; 20], size: u8) {
  radius = F64(size) / 40.0
  light = Light { grid: Grid { columns: 5, rows: 4 }, amounts: amounts.map(it => F64(it)) }
  for cell, amount in light.softened(radius).amounts {
    var total = 0.0, count = 0.0
    for down in -7..=7 {
      for across in -7..=7 {
        if F64(across * across + down * down) > radius * radius { continue }
        total += light.amounts[(cell / 5 + down).clamp(0, 3) * 5 + (cell % 5 + across).clamp(0, 4)]
        count += 1.0
      }
    }

    expect amount.is_near(total / count, 0.000001)
  }
}

const square = Grid { columns: 2, rows: 2 }

test "the base time prints every gray as it is" {
  picture = Picture { grid: square, grays: List.filled_by(256, gray => u8(gray)) }
  rgba = develop(picture, Light.even(square))
  for pixel, gray in picture.grays {
    expect rgba[pixel * 4..pixel * 4 + 4] == [gray, gray, gray, 255]
  }
}

test "more light prints darker, and none leaves the paper white" {
  picture = Picture { grid: square, grays: List.filled(256, u8(128)) }
  rgba = develop(picture, Light(square, [20, 40, 10, 0], Timer { base: 100, tick: :half }))
  expect [0, 15, 240, 255].map(corner => rgba[corner * 4]) == [128, 66, 190, 255]
}
