// A slow model of the chart's forecast line, which shares no code with forecast_line.stet.
import ../airport { Airport }
import ../clock { minute }
import ../evening { Evening }
import ../forecast { Forecast }
import ../rules { Rules }
import ../simulation

// The forecast that the console was really working from, in each minute of an evening.
pub fn forecasts_that_stood(evening: Evening, rules: Rules) -> List<Forecast> {
  var airport = Airport(Frozen.of(evening), rules), stood = List<Forecast>()
  for minutes in 0..=420 {
    simulation.run_until(edit airport, minutes * minute)
    stood.push(airport.forecast)
  }

  stood
}

// What the chart should say in the minute `now`, for each five minutes of the evening.
pub fn as_forecast(stood: [Forecast], now: Int) -> List<Int> {
  List.filled_by(84, bar => {
    (begins, ends) = (bar * 5, bar * 5 + 5)
    stood[if ends <= now { max(begins - 10, 0) } else { now }].by_minute[begins..ends].sum()
  })
}
