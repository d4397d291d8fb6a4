// The clock, and the controls that choose and play an evening.
import icons { Icon }
import ../clock
import ../console { Speed }
import ../evening { Scenario }

pub view Playback() {
  live label = if console.is_over {
    "Replay"
  } else if console.is_playing {
    "Pause"
  } else {
    "Play"
  }

  <div class="playback">
    <p class="clock"><time>{clock.time_of_day(console.now)}</time><small>"pm"</small></p>
    <button class="primary" on.click={console.toggle_play()}>
      <Icon name={if console.is_playing { icons.pause } else { icons.play }}/>
      {@label}
    </button>
    <div class="segmented" role="group" aria-label="Speed">
      for speed in Speed.all {
        <button
          class="small"
          aria-pressed={speed == console.speed}
          on.click={console.set_speed(speed)}
        >
          {speed.label}
        </button>
      }
    </div>
  </div>
}

pub view EveningPicker() {
  <div class="row end">
    <select
      aria-label="Evening"
      value={console.tonight.scenario}
      on.change={console.choose_scenario(value)}
    >
      for scenario in Scenario.all { <option value={scenario.name}>{scenario.label}</option> }
    </select>
    <button on.click={console.shuffle()}><Icon name={icons.shuffle}/>"New flights"</button>
  </div>
}
