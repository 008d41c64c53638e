// Finds the patches of a painting, and a good place in each to write its level.
import ./grid { Grid, Point }
import ./painting { Painting }
import ./stops { Level }

// `room` is the number of steps from `heart` to the nearest cell outside the area.
pub data Area { level: Level, cells: List<Int>, heart: Point, room: Int }

pub fn areas_of(painting: Painting) -> List<Area> {
  depths = depths_of(painting)
  var is_seen = List.filled(depths.size, false)
  var areas = List<Area>()
  for first, level in painting.levels {
    if is_seen[first] { continue }
    cells = flood(painting, first, edit is_seen)
    heart = deepest(cells, depths, painting.grid)
    areas.push(Area { level, cells, heart: painting.grid.center_of(heart), room: depths[heart] })
  }

  areas
}

fn flood(painting: Painting, first: Int, edit is_seen: List<Bool>) -> List<Int> {
  var cells: List<Int> = [first]
  is_seen[first] = true
  var done = 0
  while done < cells.size {
    for next in painting.grid.neighbors(cells[done]) {
      if is_seen[next] or painting.levels[next] != painting.levels[first] { continue }
      is_seen[next] = true
      cells.push(next)
    }

    done += 1
  }

  cells
}

// Of cells that are equally deep, this takes the one nearest to the middle of the area.
fn deepest(cells: [Int], depths: [Int], grid: Grid) -> Int {
  middle = Point {
    x: cells.sum(cell => grid.center_of(cell).x) / F64(cells.size),
    y: cells.sum(cell => grid.center_of(cell).y) / F64(cells.size),
  }

  most = cells.map(cell => depths[cell]).max()
  candidates = cells.filter(cell => depths[cell] == most)
  candidates.min_by(cell => grid.center_of(cell).distance_to(middle))
    else panic("an area has a cell")
}

// How many steps each cell is from another level or from the picture's edge. One pass brings the
// distances from above and the left, and the other from below and the right.
fn depths_of(painting: Painting) -> List<Int> {
  var depths = List.filled(painting.levels.size, 0)
  for cell in 0..depths.size {
    [left, _, above, _] = painting.grid.neighbors(cell)
    depths[cell] =
      min(depth_by(left, cell, painting, depths), depth_by(above, cell, painting, depths))
  }

  for cell in reverse 0..depths.size {
    [_, right, _, below] = painting.grid.neighbors(cell)
    depth = min(depth_by(right, cell, painting, depths), depth_by(below, cell, painting, depths))
    depths[cell] = min(depths[cell], depth)
  }

  depths
}

fn depth_by(neighbor: Int, cell: Int, painting: Painting, depths: [Int]) -> Int {
  is_joined = neighbor != cell and painting.levels[neighbor] == painting.levels[cell]
  if is_joined { depths[neighbor] + 1 } else { 1 }
}
