// The painting that comes with the sample picture.
import ./grid { Grid, Point }
import ./painting { Painting }
import ./tools { brushed }

pub const sample_grid = Grid { columns: 120, rows: 80 }

pub fn sample_painting() -> Painting {
  surround = outside_oval(Point { x: 62.0, y: 50.0 }, 68.0, 26.0)
  high_sky = outside_oval(Point { x: 64.0, y: 66.0 }, 92.0, 53.0)
  chapel = brushed(sample_grid, [Point { x: 17.0, y: 50.0 }, Point { x: 26.0, y: 51.0 }], 5.5)
  suit = brushed(sample_grid, [Point { x: 83.0, y: 41.0 }, Point { x: 83.0, y: 67.0 }], 4.2)
  Painting.blank(sample_grid)
    .painted(surround, 8)
    .painted(high_sky, 18)
    .painted(chapel, -4)
    .painted(suit, -8)
}

fn outside_oval(center: Point, half_width: F64, half_height: F64) -> List<Bool> {
  List.filled_by(sample_grid.cell_count(), cell => {
    point = sample_grid.center_of(cell)
    (across, down) = ((point.x - center.x) / half_width, (point.y - center.y) / half_height)
    across * across + down * down > 1.0
  })
}
