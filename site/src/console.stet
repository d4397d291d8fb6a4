// The state of the console: which evening is playing, how far it has got, and under what rules.
import ./clock { minute }
import ./evening { Evening, Scenario }
import ./roster
import ./rules { Rules }
import ./shift { Shift }
import ./vehicles { Class }

// The airport moves on by `ticks` at each beat.
pub table Speed | label: Str | ticks: Int | beat_ms: Int {
  slow          | "30×"      | 1          | 500
  brisk         | "120×"     | 1          | 125
  fast          | "600×"     | 4          | 100
}

pub table Screen | label: Str {
  watch          | "Watch the evening"
  compare        | "Compare rules"
}

// An evening opens in the middle of its first crowd, so that there's something to see.
const first_view = 48 * minute

pub var screen = Screen.watch
var seed = 1
pub var tonight = Frozen.of(Evening(:friday, @seed))
var shift = open_shift(@tonight, Rules {})
pub var speed = Speed.slow
var is_paused = false

pub live airport = @shift.airport
pub live now = @shift.airport.now
pub live rules = @shift.airport.rules
pub live rosters = Map.of(Class.all, class => (class, roster.entries(@airport, class)))
pub live is_over = @now >= clock.closing
pub live is_playing = not @is_paused and not @is_over

task play {
  run while @is_playing and @screen == :watch
  restart on @speed

  loop {
    await sleep(Duration.from_ms(@speed.beat_ms))
    go_to(@now + @speed.ticks * clock.tick)
  }
}

pub fn go_to(time: Int) { @shift.go_to(time.clamp(0, clock.closing)) }

pub fn toggle_play() {
  @is_paused = @is_playing
  if @is_over { go_to(0) }
}

pub fn show(chosen: Screen) { @screen = chosen }

pub fn set_speed(chosen: Speed) { @speed = chosen }

pub fn set_rules(chosen: Rules) { @shift.set_rules(chosen) }

pub fn call(class: Class) -> Int? { @shift.call(class) }

pub fn call_driver(driver: Int) -> Bool { @shift.call_driver(driver) }

pub fn choose_scenario(scenario: Scenario) {
  @tonight = Frozen.of(Evening(scenario, @seed))
  @shift = open_shift(@tonight, @rules)
}

pub fn shuffle() {
  @seed += 1
  choose_scenario(@tonight.scenario)
}

fn open_shift(evening: Frozen<Evening>, first_rules: Rules) -> Shift {
  var opened = Shift(evening, first_rules)
  opened.go_to(first_view)
  opened
}
