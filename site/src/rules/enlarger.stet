// The geometry of a card that's held between the lens and the paper.
import json { Json }
import ./grid { long_side }

// The long side of the picture on the easel, in millimeters.
pub type PrintLength = Int where 100 <= it <= 600, "Enter a length from 100 to 600 mm."

// How far the card is from the paper, as a percentage of the way to the lens.
pub type CardHeight = Int where 0 <= it <= 70

pub table Lens | millimeters: Int {
  mm50         | 50
  mm80         | 80
  mm105        | 105
  mm150        | 150
}

pub table Aperture | f_number: F64 | label: Str {
  f4               | 4.0           | "f/4"
  f5_6             | 5.6           | "f/5.6"
  f8               | 8.0           | "f/8"
  f11              | 11.0          | "f/11"
  f16              | 16.0          | "f/16"
}

pub data Enlarger {
  print_length: PrintLength = 250,
  card_height: CardHeight = 40,
  lens: Lens = :mm80,
  aperture: Aperture = :f5_6,
}

pub Enlarger is Json
pub Lens is Json
pub Aperture is Json

pub fn Enlarger.with_card_at(self, card_height: CardHeight) -> Enlarger {
  Enlarger { ..self, card_height }
}

// A cell's width on the print, in millimeters.
pub fn Enlarger.cell_on_print(self) -> F64 { F64(@print_length) / F64(long_side) }

// A raised card casts a shadow that's larger than itself, so it's cut at this percentage.
pub fn Enlarger.card_percent(self) -> Int { 100 - @card_height }

// A cell's width on a card, in millimeters.
pub fn Enlarger.cell_on_card(self) -> F64 { @cell_on_print() * F64(@card_percent()) / 100.0 }

// The width in millimeters of the band on the paper from which a card hides only part of the lens.
pub fn Enlarger.soft_edge(self) -> F64 {
  opening = F64(@lens.millimeters) / @aperture.f_number
  opening * F64(@card_height) / F64(@card_percent())
}

// Half of that band, in cells.
pub fn Enlarger.blur_radius(self) -> F64 { @soft_edge() / 2.0 / @cell_on_print() }

pub fn height_text(height: CardHeight) -> Text {
  if height == 0 { "on the paper" } else { "{height}% up" }
}

// This is only true if every card is at this height.
pub fn Enlarger.describe_height(self) -> Text {
  if @card_height == 0 {
    return "Lay the cards on the paper. They're cut full size, and leave sharp edges."
  }

  holding = "Hold the cards {@card_height}% of the way up to the lens."
  "{holding} They're cut at {@card_percent()}% size, and their edges soften over {@soft_edge().to_fixed(1)} mm."
}

// This speaks for no card that's at another height.
pub fn Enlarger.describe_usual_height(self) -> Text {
  if @card_height == 0 {
    return "The usual height is on the paper. A card there is cut full size, and leaves a sharp edge."
  }

  usual = "The usual height is {@card_height}% of the way up to the lens."
  "{usual} A card there is cut at {@card_percent()}% size, and its edge softens over {@soft_edge().to_fixed(1)} mm."
}
