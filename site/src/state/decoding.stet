// Uses the browser to turn image files into pictures.
import browser
import ../rules/grid { Grid }
import ../rules/picture { Picture, cell_pixels }

pub fn load_sample(grid: Grid) -> Picture {
  image = Image()
  image.src = "/sample.svg"
  await image.decode()
  bitmap = await window.create_image_bitmap(image)
  (width, height) = (grid.columns * cell_pixels, grid.rows * cell_pixels)
  pen = OffscreenCanvas(width, height).get_context("2d") else panic("a new canvas has a 2D context")
  pen.draw_image(bitmap, 0, 0, width, height)
  Picture.from_rgba(grid, pen.get_image_data(0, 0, width, height).data.list())
}
