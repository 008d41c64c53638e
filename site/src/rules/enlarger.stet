// The enlarger's settings, and the geometry of a card that's held between the lens and the paper.
import json { Json }
import ./grid { long_side }
import ./heights { CardHeight }

// The long side of the picture on the easel, in millimeters.
pub type PrintLength = Int where 100 <= it <= 600, "Enter a length from 100 to 600 mm."

pub table Lens | millimeters: Int {
  mm50         | 50
  mm80         | 80
  mm105        | 105
  mm150        | 150
}

pub table Aperture | f_number: F64 | label: Str {
  f4               | 4.0           | "f/4"
  f5_6             | 5.6           | "f/5.6"
  f8               | 8.0           | "f/8"
  f11              | 11.0          | "f/11"
  f16              | 16.0          | "f/16"
}

// `usual_height` is for each card that has no height of its own.
pub data Enlarger {
  print_length: PrintLength = 250,
  usual_height: CardHeight = 40,
  lens: Lens = :mm80,
  aperture: Aperture = :f5_6,
}

pub Enlarger is Json { usual_height as "card_height" }
pub Lens is Json
pub Aperture is Json

// A cell's width on the print, in millimeters.
pub fn Enlarger.cell_on_print(self) -> F64 { F64(@print_length) / F64(long_side) }

// How the enlarger throws one card's shadow on the paper, from that card's height.
pub data Projection { enlarger: Enlarger, height: CardHeight }

pub fn Enlarger.projection_from(self, height: CardHeight) -> Projection {
  Projection { enlarger: self, height }
}

pub fn Enlarger.projections_from(self, heights: [CardHeight]) -> List<Projection> {
  claim result.size == heights.size
  claim every i, it in result { it.enlarger == self and it.height == heights[i] }

  heights.map(height => @projection_from(height))
}

// A raised card casts a shadow that's larger than itself, so it's cut at this percentage.
pub fn Projection.card_percent(self) -> Int { 100 - @height }

// A cell's width on the card, in millimeters.
pub fn Projection.cell_on_card(self) -> F64 {
  @enlarger.cell_on_print() * F64(@card_percent()) / 100.0
}

// The width in millimeters of the band on the paper from which the card hides only part of the
// lens.
pub fn Projection.soft_edge(self) -> F64 {
  opening = F64(@enlarger.lens.millimeters) / @enlarger.aperture.f_number
  opening * F64(@height) / F64(@card_percent())
}

// Half of that band, in cells.
pub fn Projection.blur_radius(self) -> F64 { @soft_edge() / 2.0 / @enlarger.cell_on_print() }

// This is only true if every card is at the usual height.
pub fn Enlarger.describe_height(self) -> Text {
  if @usual_height == 0 {
    return "Lay the cards on the paper. They're cut full size, and leave sharp edges."
  }

  usual = @projection_from(@usual_height)
  holding = "Hold the cards {usual.height}% of the way up to the lens."
  "{holding} They're cut at {usual.card_percent()}% size, and their edges soften over {usual.soft_edge().to_fixed(1)} mm."
}

// This speaks for no card that's at another height.
pub fn Enlarger.describe_usual_height(self) -> Text {
  if @usual_height == 0 {
    return "The usual height is on the paper. A card there is cut full size, and leaves a sharp edge."
  }

  usual = @projection_from(@usual_height)
  holding = "The usual height is {usual.height}% of the way up to the lens."
  "{holding} A card there is cut at {usual.card_percent()}% size, and its edge softens over {usual.soft_edge().to_fixed(1)} mm."
}
