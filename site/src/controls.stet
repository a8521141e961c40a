// The strip under the picture, with the story so far and the keeper's buttons.
import ./narration
import ./play

live caption = narration.caption(play.shown, play.act, play.latest_hunt, play.listen)

pub view Controls() {
  <div class="controls">
    <p class="caption" role="status">
      <strong>{@caption.news}</strong> <span>{@caption.advice}</span>
    </p>
  </div>
}
