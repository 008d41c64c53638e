// The printer's equipment and standards, which stay the same from one picture to the next.
import json { Json }
import ./enlarger { Enlarger }
import ./fitting { CardCount }
import ./stops { Tolerance }
import ./timer { Timer }

pub data Settings {
  timer: Timer = Timer {},
  cards: CardCount = 4,
  tolerance: Tolerance = 3,
  enlarger: Enlarger = Enlarger {},
}

pub Settings is Json
