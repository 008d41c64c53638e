// The predicted print.
import browser
import ../rules/picture { cell_pixels }
import ../rules/preview { develop }
import ../state/job
import ../state/showing

fn draw() {
  pen = document.element("canvas#print").get_context("2d") else return
  pen.clear_rect(0, 0, pen.canvas.width, pen.canvas.height)
  picture = job.picture else return
  image = ImageData(picture.grid.columns * cell_pixels, picture.grid.rows * cell_pixels)
  rgba = develop(picture, showing.light)
  image.data.update((edit bytes) => bytes.copy_from(rgba))
  pen.put_image_data(image, 0, 0)
}

pub view PrintCanvas() {
  task redraw {
    restart on job.picture, showing.light

    await next_draw()
    draw()
  }

  <canvas
    id="print"
    width={job.grid.columns * cell_pixels}
    height={job.grid.rows * cell_pixels}
    role="img"
    aria-label="The predicted print"
  ></canvas>
}
