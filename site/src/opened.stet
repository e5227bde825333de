// The end of a game: the case is open, and everything in it spins.
import icons { Icon }
import ./bicycle { Bicycle }
import ./case { Levers }
import ./controls
import ./fraction { Fraction }
import ./layout { Layout, Pose }
import ./levels { Onward }
import ./screen
import ./session
import ./works { Works }

const crank_turns_per_second = 0.22

pub view OpenedCase() {
  var pose = Pose {}
  var is_paused = screen.prefers_stillness()
  var shows_own = false
  live level = session.box.level
  live shown = if @shows_own { session.current.built } else { session.box.secret }

  task spin {
    run while not @is_paused

    var last_frame = await Window.next_frame()
    loop {
      now = await Window.next_frame()

      // A hidden tab gets no frames, so a long gap counts as a short one.
      seconds = min(now - last_frame, 50.0) / 1000.0
      last_frame = now
      @pose = @pose.cranked(@level, @shown, controls.levers, seconds * crank_turns_per_second)
    }
  }

  <section class="opened" aria-label="The opened case">
    <div class="result">
      <div class="verdict"><Verdict/></div>
      <Bicycle crank_turns={@pose.of(:crank)} road_turns={@pose.of(:road)}/>
      <p class="gear">{gear_text(@shown.ratio(@level, controls.levers, :road))}</p>
      <Onward/>
    </div>
    <div class="casing enamel">
      <h2 class="nameplate">{session.box_title}</h2>
      <div class="interior">
        <Works
          plan={Layout { level: @level, built: @shown, is_upright: screen.is_narrow }}
          pose={@pose}
          setting={controls.levers}
          label={if @shows_own { "Your train" } else { "The builder's train" }}
        />
        <div class="door left enamel"></div>
        <div class="door right enamel"></div>
      </div>
      <div class="controls">
        <div class="segmented" role="group" aria-label="Whose wheels to show">
          <button aria-pressed={not @shows_own} on.click={@shows_own = false}>
            "The builder's"
          </button>
          <button aria-pressed={@shows_own} on.click={@shows_own = true}>"Yours"</button>
        </div>
        <Levers/>
        <button on.click={@is_paused = not @is_paused}>
          if @is_paused {
            <Icon name={icons.play}/>"Spin"
          } else {
            <Icon name={icons.pause}/>"Pause"
          }
        </button>
      </div>
    </div>
  </section>
}

fn gear_text(road_ratio: Fraction?) -> Text {
  gear = controls.levers.label()
  ratio = road_ratio else return "In {gear}, the drive doesn't reach the road wheel."
  direction = if ratio.is_negative() { "backward" } else { "forward" }
  "In {gear}, the road wheel goes {direction} at {ratio.abs().to_text()} of the crank's speed."
}

view Verdict() {
  played = session.current

  <h2 id="verdict" tabindex="-1" autofocus>
    if played.outcome == :solved { "The case springs open!" } else { "You force the case open." }
  </h2>
  if played.outcome == :solved {
    <ul class="awards">
      <Award is_won={true}>"Every ratio matches"</Award>
      <Award is_won={played.is_within_par()}>
        "{played.spent_text()}, against a par of {played.box.level.par}"
      </Award>
      <Award is_won={played.wrong_tries == 0}>
        if played.wrong_tries == 0 {
          "Right the first time"
        } else {
          "{played.wrong_tries.with_noun("wrong try", "wrong tries")}"
        }
      </Award>
    </ul>
  } else {
    <p>"There are no stars for a crowbar, but here's what was inside."</p>
  }
}

view Award(is_won: Bool, children: view()) {
  <li class.won={is_won}>
    <span class="star" role="img" aria-label={if is_won { "Star" } else { "No star" }}>
      <Icon name={icons.star}/>
    </span>
    children()
  </li>
}
