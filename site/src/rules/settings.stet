// The printer's equipment and standards, which stay the same from one picture to the next.
import json { Json }
import ./enlarger { Enlarger }
import ./fitting { CardCount }
import ./runs { Limit }
import ./stops { Tolerance }
import ./timer { Timer }

// The limit isn't part of the Timer, so no plan is given it, and it can't change a card.
pub data Settings {
  timer: Timer = Timer {},
  limit: Limit = :unlimited,
  cards: CardCount = 4,
  tolerance: Tolerance = 3,
  enlarger: Enlarger = Enlarger {},
}

pub Settings is Json
