// What the printer asks for, which is a level for each cell. It holds no times, so no change to the
// timer can alter it.
import json { Json }
import ./grid { Grid, long_side }
import ./stops { Level, darkest, lightest }

pub data Painting { grid: Grid, levels: List<Level> } where levels.size == grid.cell_count()
pub Painting is Json

pub fn Painting.blank(grid: Grid) -> Painting {
  Painting { grid, levels: List.filled(grid.cell_count(), 0) }
}

pub fn Painting.is_blank(self) -> Bool { @levels.all(level => level == 0) }

// Paint replaces what's under it, so strokes that overlap leave no darker seam.
pub fn Painting.painted(self, cells: [Bool], level: Level) -> Painting {
  require cells.size == @levels.size
  claim result.grid == @grid
  claim every cell, is_painted in cells {
    result.levels[cell] == if is_painted { level } else { @levels[cell] }
  }

  levels = List.filled_by(cells.size, cell => if cells[cell] { level } else { @levels[cell] })
  Painting { grid: @grid, levels }
}

pub data LevelUse { level: Level, cells: Int } where cells > 0

pub const most_cells = long_side * long_side

// The levels that a painting has, lightest first, with the number of cells at each.
pub type LevelUses = List<LevelUse>
  where not it.is_empty()
    and it.sum(use => use.cells) <= most_cells
    and every i in 1..it.size { it[i - 1].level < it[i].level }

pub spec fn is_used(level: Int, uses: [LevelUse]) -> Bool {
  any use in uses { use.level == level }
}

pub fn Painting.level_uses(self) -> LevelUses {
  claim never panics
  claim every level in @levels { is_used(level, result) }
  claim every use in result { use.cells == @levels.count(level => level == use.level) }

  var counts = List.filled(darkest - lightest + 1, 0)
  for at, level in @levels {
    invariant counts.sum() == at
    invariant every i, cells in counts { cells == @levels[..at].count(it => it == lightest + i) }

    counts[level - lightest] += 1
  }

  var uses = List<LevelUse>()
  for i, cells in counts {
    invariant uses.sum(use => use.cells) == counts[..i].sum()
    invariant every use in uses {
      use.level < lightest + i and use.cells == counts[use.level - lightest]
    }

    invariant every level in @levels {
      if level < lightest + i { is_used(level, uses) }
    }

    if cells > 0 { uses.push(LevelUse { level: lightest + i, cells }) }
  }

  uses
}
