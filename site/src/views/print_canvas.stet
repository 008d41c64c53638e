// The picture as it would print under some light.
import browser
import ../rules/picture { cell_pixels }
import ../rules/preview { Light, develop }
import ../state/job

fn draw(canvas: HTMLCanvasElement, light: Light) {
  pen = canvas.get_context("2d") else return
  pen.clear_rect(0, 0, canvas.width, canvas.height)
  picture = job.picture else return
  rgba = develop(picture, light)
  image = ImageData(canvas.width, canvas.height)
  image.data.update((edit bytes) => bytes.copy_from(rgba))
  pen.put_image_data(image, 0, 0)
}

pub view PrintCanvas(light: Light, ...canvas) {
  var mounted: HTMLCanvasElement? = none

  task redraw {
    restart on @mounted, job.picture, light

    // A new size wipes a canvas, so that has to come first.
    await next_draw()
    draw(@mounted else return, light)
  }

  <canvas
    width={job.grid.columns * cell_pixels}
    height={job.grid.rows * cell_pixels}
    role="img"
    on.mount={@mounted = element}
    ...
  ></canvas>
}
