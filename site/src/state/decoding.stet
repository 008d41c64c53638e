// Uses the browser to turn image files into pictures.
import browser
import codec
import ../rules/grid { Grid }
import ../rules/painting { Painting }
import ../rules/picture { Picture, cell_pixels, grid_for }
import ../rules/work { Source, Work }

type DamagedPicture {}

pub fn work_from(file: File) -> Work {
  bitmap = await window.create_image_bitmap(file)
  grid = grid_for(bitmap.width, bitmap.height)
  blob = await fitted(bitmap, grid).canvas.convert_to_blob(type: "image/jpeg", quality: 0.9)
  jpeg = codec.base64((await blob.array_buffer()).list())
  Work { source: :file(Files.name(file), jpeg), painting: Painting.blank(grid) }
}

pub fn picture_from(source: Source, grid: Grid) -> Picture {
  pen = fitted(await bitmap_from(source), grid)
  Picture.from_rgba(grid, pen.get_image_data(0, 0, pen.canvas.width, pen.canvas.height).data.list())
}

fn bitmap_from(source: Source) -> ImageBitmap {
  match source {
    :sample => {
      image = Image()
      image.src = "/sample.svg"
      await image.decode()
      await window.create_image_bitmap(image)
    }
    :file(_, jpeg) => {
      bytes = codec.from_base64(jpeg) else fail DamagedPicture {}
      await window.create_image_bitmap(Blob([Uint8Array(bytes)]))
    }
  }
}

// Scales a bitmap to cover the grid, which may crop under a cell from its short side. It's drawn
// over white, in case it's partly transparent.
fn fitted(bitmap: ImageBitmap, grid: Grid) -> OffscreenCanvasRenderingContext2D {
  (width, height) = (F64(grid.columns * cell_pixels), F64(grid.rows * cell_pixels))
  scale = max(width / F64(bitmap.width), height / F64(bitmap.height))
  (across, down) = (F64(bitmap.width) * scale, F64(bitmap.height) * scale)
  pen = OffscreenCanvas(width, height).get_context("2d") else panic("a new canvas has a 2D context")
  pen.fill_style = "white"
  pen.fill_rect(0, 0, width, height)
  pen.image_smoothing_quality = :high
  pen.draw_image(bitmap, (width - across) / 2.0, (height - down) / 2.0, across, down)
  bitmap.close()
  pen
}
