// The forecast against the requests that came. The chart is also the slider that moves the clock.
import ../clock { closing, hour, minute }
import ../console
import ../forecast
import ../forecast_line { bar_minutes }
import ./charts
import ./slider { Slider }

const evening_minutes = closing / minute

live foreseen = forecast_line.foreseen(console.tonight.flights)

live expected = forecast_line.points(@foreseen, console.airport.forecast)
  .map(total => F64(total) / F64(forecast.one_request))

live requested = count_requests()

fn count_requests() -> List<Int> {
  var counts = List.filled(forecast_line.bars, 0)
  for rider in console.tonight.riders[..console.airport.riders_seen] {
    counts[rider.requests / (bar_minutes * minute)] += 1
  }

  counts
}

pub view Timeline() {
  live top = max(25.0, max(@expected.max() else 0.0, F64(@requested.max() else 0))) + 1.0

  <div class="timeline">
    <div class="row">
      <h2>"Requests every 5 minutes"</h2>
      <ul class="legend">
        <li class="forecast">"Forecast"</li>
        <li class="request">"Actual"</li>
      </ul>
      <small class="end muted">"Drag the chart to rewind or skip ahead"</small>
    </div>
    <div class="chart">
      <svg
        viewBox="0 {-@top} {evening_minutes} {@top}"
        preserveAspectRatio="none"
        aria-hidden="true"
      >
        for bar, count in @requested key bar {
          if count > 0 {
            <rect
              class="request"
              x={F64(bar * bar_minutes) + 0.5}
              y={-count}
              width="4"
              height={count}
            />
          }
        }
        <path class="forecast" d={charts.line_path(@expected, bar_minutes)}/>
        <path class="playhead" d="M{F64(console.now) / F64(minute)} 0 V{-@top}"/>
      </svg>
      <Slider
        class="scrubber"
        aria-label="Time"
        aria-valuetext="{clock.time_of_day(console.now)} pm"
        min="0"
        max={evening_minutes}
        at={console.now / minute}
        on.slide={console.go_to(value * minute)}
      />
    </div>
    <HourAxis/>
    <small class="muted">"The past shows what was forecast ten minutes before."</small>
  </div>
}

pub view HourAxis() {
  <div class="hours" aria-hidden="true">
    for hours in 0..=closing / hour { <span>{clock.time_of_day(hours * hour)}</span> }
  </div>
}
