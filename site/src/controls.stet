// The strip under the picture, with the story so far and the keeper's buttons.
import icons { Icon }
import widgets/dialog
import ./rules/night { catches_for_release }
import ./aim
import ./narration
import ./new_kit
import ./play
import ./rules/forager { can_hunt }
import ./rules/forecast
import ./rules/ground { Depth }
import ./trial

live caption =
  narration.caption(play.shown, play.skill, aim.depth, play.act, play.latest_hunt, play.listen)

action end_night() {
  skip if running

  asked_about = (new_kit.arrivals, play.shown.night_number())
  left = play.shown.tonight.beetles_left()
  if left > 0 {
    detail =
      "You still have {left.with_noun("beetle", "beetles")}, which won't keep until tomorrow."
    if not await dialog.confirm("End the night early?", detail: detail, accept: "End the night") {
      return
    }
  }

  // Another tab may have gone on to a later night while the question was open.
  if (new_kit.arrivals, play.shown.night_number()) == asked_about { play.make(:sleep) }
}

pub view Controls() {
  <div class="controls">
    <p class="caption" role="status">
      <strong>{@caption.news}</strong> <span>{@caption.advice}</span>
    </p>
    <div class="choices" tabindex="-1">
      match play.shown.stage() {
        :practice => {
          <DepthPicker/>
          if aim.is_by_finger { <BuryButton/> }
          <FeedButton/>
          <SleepButton/>
        }
        :dusk => <PlanButtons/>
        :trial => {
          <TrialCount/>
          if trial.is_following {
            <button on.click={trial.take_the_lead()}>"Carry on here"</button>
          }
          <FeedButton/>
        }
        :failed_trial => {
          <TrialCount/>
          <SleepButton/>
        }
        :released => {
          <TrialCount/>
          <button
            class="primary"
            disabled={play.act != :rest}
            on.click={new_kit.offer_next(:rescue_another)}
          >
            "Rescue another kit"
          </button>
        }
      }
    </div>
  </div>
}

view DepthPicker() {
  <div class="segmented depths" role="group" aria-label="Depth">
    for depth in Depth.all {
      <button
        aria-label={depth.label}
        aria-pressed={aim.depth == depth}
        on.click={aim.choose(depth)}
      >
        {depth.label} <small>"{depth.cm} cm"</small>
      </button>
    }
  </div>
}

view BuryButton() {
  <button class="primary bury" on.click={aim.bury()}><Icon name={icons.shovel}/>"Bury here"</button>
}

view FeedButton() {
  is_needed = not can_hunt(play.shown.belly) and play.allows(:hand_feed)

  <button
    class.primary={is_needed}
    disabled={not play.allows(:hand_feed)}
    on.click={play.make(:hand_feed)}
  >
    <Icon name={icons.hand_heart}/>"Hand-feed"
  </button>
}

view SleepButton() {
  <button
    class.primary={play.shown.tonight.beetles_left() == 0}
    disabled={not play.allows(:sleep)}
    on.click={end_night()}
  >
    <Icon name={icons.sunrise}/>"Sleep until dusk"
  </button>
}

view PlanButtons() {
  live chance =
    forecast.chance_of_release(play.shown.tonight.ears, play.shown.map, play.shown.belly)
  is_advised = forecast.is_trial_advised(@chance)

  <button class.primary={not is_advised} on.click={play.make(:begin(:practice))}>
    <Icon name={icons.bug}/>"Practice tonight"
  </button>
  <button
    class.primary={is_advised}
    aria-describedby="trial-chance"
    on.click={play.make(:begin(:trial))}
  >
    <Icon name={icons.moon_star}/>"Hold the trial"
  </button>
  <p id="trial-chance" class="forecast">"Chance of going home tonight: {@chance}%"</p>
}

view TrialCount() {
  tonight = play.shown.tonight

  <p class="trial-count">
    <b>{tonight.catches().with_noun("unaided catch", "unaided catches")}</b>
    " · {catches_for_release} needed"
    if tonight.hand_fed() > 0 { " · {tonight.hand_fed()} hand-fed, not counted" }
  </p>
}
