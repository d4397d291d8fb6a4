// The controls for the rules. A change takes effect at once.
import ../console
import ../rules { Bounds, Rules }
import ./slider { Slider }

pub view RulesPanel() {
  live current = console.rules

  <aside class="panel" aria-label="Rules">
    <div class="group">
      <h2>"Fairness"</h2>
      <Setting
        label="A fare is short up to"
        shown={@current.short_fare_miles.with_noun("mile", "miles")}
        hint="The hotels are 2 to 5 miles away."
        bounds={rules.short_fare_bounds}
        at={@current.short_fare_miles}
        on.slide={console.set_rules(Rules { ..@current, short_fare_miles: value })}
      />
      <Switch
        label="A short fare earns a pass"
        is_on={@current.gives_passes}
        on.flip={console.set_rules(Rules { ..@current, gives_passes: value })}
      />
      <Switch
        label="A pass trip can earn a new one"
        is_on={@current.repeats_passes}
        is_disabled={not @current.gives_passes}
        on.flip={console.set_rules(Rules { ..@current, repeats_passes: value })}
      />
      <Setting
        label="Top up short fares by"
        shown="${@current.top_up_dollars}"
        hint="The company pays, and nobody moves up."
        bounds={rules.top_up_bounds}
        at={@current.top_up_dollars}
        on.slide={console.set_rules(Rules { ..@current, top_up_dollars: value })}
      />
      <Switch
        label="Tell drivers if waiting pays"
        is_on={@current.sends_advice}
        on.flip={console.set_rules(Rules { ..@current, sends_advice: value })}
      />
    </div>
    <div class="group">
      <h2>"Calling forward"</h2>
      <Setting
        label="Call ahead by"
        shown="{@current.call_ahead_minutes} min"
        hint="The curb is a 10 minute drive away."
        bounds={rules.call_ahead_bounds}
        at={@current.call_ahead_minutes}
        on.slide={console.set_rules(Rules { ..@current, call_ahead_minutes: value })}
      />
      <Setting
        label="Send spare cars back after"
        shown="{@current.send_back_minutes} min"
        hint="They keep their place in line."
        bounds={rules.send_back_bounds}
        at={@current.send_back_minutes}
        on.slide={console.set_rules(Rules { ..@current, send_back_minutes: value })}
      />
      <Setting
        label="Places in the feeder lane"
        shown={if @current.is_lane_open() { "{@current.lane_places}" } else { "Closed" }}
        hint="Cars wait there, a minute from the curb."
        bounds={rules.lane_bounds}
        at={@current.lane_places}
        on.slide={console.set_rules(Rules { ..@current, lane_places: value })}
      />
    </div>
    <button disabled={@current == Rules {}} on.click={console.set_rules(Rules {})}>
      "Back to the house rules"
    </button>
    if console.screen == :watch {
      <small class="muted">
        "A change applies from now on. Rewind to try it on a crowd that you've seen."
      </small>
    }
  </aside>
}

view Setting(label: Str, shown: Str, hint: Str, bounds: Bounds, at: Int, on.slide: Int) {
  <div class="setting">
    <span>{label}</span>
    <strong>{shown}</strong>
    <div class="slider">
      <Slider
        aria-label={label}
        min={bounds.least}
        max={bounds.most}
        at={at}
        on.slide={on.slide(value)}
      />
    </div>
    <small class="muted">{hint}</small>
  </div>
}

view Switch(label: Str, is_on: Bool, is_disabled: Bool = false, on.flip: Bool) {
  <label>
    <input
      type="checkbox"
      role="switch"
      checked={is_on}
      disabled={is_disabled}
      on.change={on.flip(checked)}
    />
    {label}
  </label>
}
