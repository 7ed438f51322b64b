// The replay, its controls, and the chart that follows it.
import browser
import icons { Icon }
import ../input
import ../rules/clocks { FrameClock }
import ../rules/findings { Findings }
import ../rules/ghost
import ../rules/replay_speed { ReplaySpeed }
import ../rules/ride { Ride }
import ../scene/chase { Frame, Split }
import ../scene/curves { whole }
import ../scene/screen { Screen, prefers_stillness }
import ../settings
import ../wording
import ./chart { RouteChart }
import ./shadow_switch { ShadowSwitch }

pub view Replay(ride: Ride, findings: Findings) {
  var time = 0.0
  var split = Split {}
  var is_playing = not prefers_stillness()
  live lead = ride.meter_at(@time) - ghost.meter_at(ride, @time)
  live has_ghost_finished = ghost.has_finished(ride, @time)
  live last_second = whole(ride.duration().ceil())

  // This rounds down, so that a step back on the slider leaves the second that's playing.
  live second = if @time == ride.duration() { @last_second } else { whole(@time) }

  fn set_time(wanted: F64) {
    @time = wanted.clamp(0.0, ride.duration())
    if @time == ride.duration() { @is_playing = false }
  }

  fn seek(wanted: F64) {
    set_time(wanted)
    @split.cut_to(@lead)
  }

  fn play_or_pause() {
    if @time == ride.duration() { seek(0.0) }
    @is_playing = not @is_playing
  }

  fn play(canvas: HTMLCanvasElement) {
    var clock = FrameClock(), painted: (Frame, F64, F64)? = none
    loop {
      watched = clock.seconds_until(await Window.next_frame())

      // The split goes by the ride's seconds too, so that it opens before the leader is far ahead.
      speed = settings.replay_speed()
      seconds = watched * F64(speed.factor)
      if @is_playing { set_time(@time + seconds) }
      @split.follow(@lead, seconds)
      screen = Screen.of(canvas) else continue
      frame = Frame {
        time: @time,
        split: @split,
        playback: if @is_playing { :playing(speed) } else { :paused },
        wants_shadows: settings.wants_shadows,
      }

      // While the frame and its size stay the same, there's no need to paint it again.
      picture = (frame, screen.width, screen.height)
      if painted != picture { chase.draw(screen, ride, frame) }
      painted = picture
    }
  }

  <section aria-label="Replay">
    <div class="picture">
      <canvas
        role="img"
        aria-label="You and the ghost on the road"
        on.mount={await play(element)}
      ></canvas>
      <p class="tag of-ghost">
        <b>"Ghost"</b>
        if @has_ghost_finished { " Finished" } else { " {wording.speed(ride.pace.speed)}" }
      </p>
      <p class="tag of-rider">
        <b>"You"</b> " {wording.speed(ride.bicycle_at(@time).speed)} "
        <small>
          if @has_ghost_finished and ride.is_finished_at(@time) {
            {wording.finishing_gap(ride)}
          } else {
            {wording.gap(@lead, "m")}
          }
        </small>
      </p>
    </div>
    <div class="transport">
      <div class="playing">
        <button class="play" on.click={play_or_pause()} on.keydown={input.press_key_on_play(event)}>
          if @is_playing {
            <Icon name={icons.pause}/> "Pause"
          } else {
            <Icon name={icons.play}/> "Play"
          }
        </button>
        <SpeedChoice/>
      </div>
      <div class="seeking">
        <input
          type="range"
          aria-label="Seconds into the replay"
          min="0"
          max={@last_second}
          value={@second}
          on.input={seek(F64(value))}
        />
        <ShadowSwitch/>
      </div>
    </div>
    <RouteChart ride={ride} findings={findings} time={@time} on.seek={seek(value)}/>
  </section>
}

view SpeedChoice() {
  <div class="segmented" role="group" aria-label="Replay speed">
    for speed in ReplaySpeed.all {
      <button
        aria-pressed={speed == settings.replay_speed()}
        on.click={settings.choose_replay_speed(speed)}
      >
        "{speed.factor}×"
      </button>
    }
  </div>
}
