// What the printer asks for, which is a level for each cell. It holds no times, so no change to the
// timer can alter it.
import json { Json }
import ./grid { Grid }
import ./stops { Level, darkest, lightest }

pub data Painting { grid: Grid, levels: List<Level> } where levels.size == grid.cell_count()
pub Painting is Json

pub fn Painting.blank(grid: Grid) -> Painting {
  Painting { grid, levels: List.filled(grid.cell_count(), 0) }
}

pub fn Painting.is_blank(self) -> Bool { @levels.all(level => level == 0) }

// Paint replaces what's under it, so strokes that overlap leave no darker seam.
pub fn Painting.painted(self, cells: [Bool], level: Level) -> Painting {
  require cells.size == @levels.size
  claim result.grid == @grid
  claim every cell, is_painted in cells {
    result.levels[cell] == if is_painted { level } else { @levels[cell] }
  }

  levels = List.filled_by(cells.size, cell => if cells[cell] { level } else { @levels[cell] })
  Painting { grid: @grid, levels }
}

pub data LevelUse { level: Level, cells: Int }

// The levels that are in use, lightest first, with the number of cells at each.
pub fn Painting.level_uses(self) -> List<LevelUse> {
  var counts =
    List.filled_by(darkest - lightest + 1, i => LevelUse { level: lightest + i, cells: 0 })
  for level in @levels { counts[level - lightest].cells += 1 }
  counts.filter(count => count.cells > 0)
}
