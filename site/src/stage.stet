// The canvas, and the loop that paints it.
import browser
import ./aim { Lesson }
import ./narration
import ./play
import ./rules/inner_map { aim_lesson, depth_lesson }
import ./scene/frame { Frame }
import ./scene/geometry { Point, height, width }
import ./scene/paint { Pen }
import ./scene/picture { Picture }
import ./scene/pit

live reach = pit.edge_of_reach(play.skill, aim.depth)

live reach_if_found: List<Point> = if aim.lesson is some(lesson) {
  pit.edge_of_reach(lesson.if_found, lesson.beetle.depth)
} else {
  []
}

fn current_frame() -> Frame {
  Frame {
    shown: play.shown,
    act: play.act,
    progress: play.progress,
    latest: play.latest_hunt,
    listen: play.listen,
    finished: play.finished_hunts,
    reach: @reach,
    aim: aim.preview,
    reach_if_found: @reach_if_found,
  }
}

fn animate(canvas: HTMLCanvasElement) {
  pen = canvas.get_context("2d") else return
  var painted = Picture(current_frame())
  var last_frame = await Window.next_frame()
  loop {
    now = await Window.next_frame()
    wanted = current_frame()
    painted.follow(wanted, (now - last_frame) / 1000.0)
    last_frame = now

    is_still = play.act == :rest and Window.matches_media("(prefers-reduced-motion: reduce)")
    fit(canvas, pen)
    pixel = width / F64(max(canvas.client_width, 1))
    painted.draw(pen, wanted, if is_still { 1.0 } else { now / 1000.0 }, pixel)
  }
}

// Gives the canvas a pixel for each of the screen's, up to twice the picture's size.
fn fit(canvas: HTMLCanvasElement, pen: Pen) {
  pixels = (F64(canvas.client_width) * window.device_pixel_ratio).to_int_clamped(1, 1920)
  scale = F64(pixels) / width
  if canvas.width != pixels {
    canvas.width = pixels
    canvas.height = (height * scale).floor()
  }

  pen.set_transform(scale, 0, 0, scale, 0, 0)
  pen.line_cap = :round
  pen.line_join = :round
}

pub view Stage() {
  <canvas
    width="960"
    height="620"
    role="button"
    tabindex="0"
    aria-label="The sand pit. Aim with the arrow keys, and press Enter to bury a beetle."
    class.aiming={aim.beetle is not none}
    on.mount={await animate(element)}
    on.pointerdown={aim.begin_press(event)}
    on.pointermove={aim.follow(event)}
    on.pointerleave={aim.leave(event)}
    on.pointercancel={aim.cancel_press()}
    on.click={aim.press(event)}
    on.keydown={aim.press_key(event)}
  ></canvas>

  // A screen reader may not announce a status that appears along with its text, so this one stays.
  <div class="lesson" role="status">
    if aim.lesson is some(lesson) { <LessonFigures lesson={lesson}/> }
  </div>
  if play.shown.stage() == :released and play.act == :rest {
    <hgroup class="ending">
      <h2>"{narration.name_of(play.shown)} goes home"</h2>
      <p>"Released on night {play.shown.night_number()}"</p>
    </hgroup>
  }
}

view LessonFigures(lesson: Lesson) {
  (beetle, after) = (lesson.beetle, lesson.if_found)

  <p class="lesson-figures">
    <b>"{narration.direction(beetle.bearing)}, {(F64(beetle.distance) / 100.0).to_fixed(1)} m"</b>
    <span>
      "A find corrects aim {aim_lesson(beetle.distance)}%, depth {depth_lesson(beetle.depth)}%"
    </span>
    <span class="forecast">"Chance of a find: {lesson.chance}%"</span>
    <span class="forecast">
      "If found: {after.readiness()}% ready, {after.mean_error().to_fixed(1)}° off"
    </span>
  </p>
}
