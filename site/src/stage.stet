// The canvas, and the loop that paints it.
import browser
import ./rules/game { Game }
import ./rules/survey { Survey }
import ./scene/desert
import ./scene/geometry { height, width }
import ./scene/paint { Pen }
import ./scene/pit
import ./scene/pose
import ./scene/fennec { Fennec }

fn animate(canvas: HTMLCanvasElement) {
  pen = canvas.get_context("2d") else return
  seen = Survey(Game(2))
  loop {
    now = await Window.next_frame()
    fit(canvas, pen)
    desert.draw(pen, 0.0, now / 1000.0)
    pit.draw(pen)
    pit.draw_reach(pen, seen, :shallow)
    kit = Fennec { place: geometry.lookout, pose: pose.sitting, west_ear: 60.0, east_ear: 60.0 }
    kit.draw(pen, now / 1000.0)
  }
}

// Gives the canvas a pixel for each of the screen's, up to twice the picture's size.
fn fit(canvas: HTMLCanvasElement, pen: Pen) {
  pixels = (F64(canvas.client_width) * window.device_pixel_ratio).to_int_clamped(1, 1920)
  scale = F64(pixels) / width
  if canvas.width != pixels {
    canvas.width = pixels
    canvas.height = (height * scale).floor()
  }

  pen.set_transform(scale, 0, 0, scale, 0, 0)
  pen.line_cap = :round
  pen.line_join = :round
}

pub view Stage() {
  <canvas
    width="960"
    height="620"
    role="img"
    aria-label="The sand pit"
    on.mount={await animate(element)}
  ></canvas>
}
