// The forecast as the chart shows it, with one figure for each bar of five minutes.
import ./clock { minute }
import ./flights { Flight }
import ./forecast { Forecast }

pub const bar_minutes = 5
pub const bars = clock.closing / minute / bar_minutes

// A bar that has ended shows what was forecast this long before it began.
const notice_minutes = 10

// What each bar shows once it has ended. A forecast depends only on the flights and the time, so
// this is worked out once for an evening, and neither the rules nor rewinding can change it.
pub fn foreseen(schedule: [Flight]) -> List<Int> {
  claim result.size == bars
  claim every bar, total in result {
    total == Forecast(schedule, max(bar * 5 - 10, 0) * minute).total_from(bar * 5, 5)
  }

  List.filled_by(bars, bar => {
    made_in = max(bar * bar_minutes - notice_minutes, 0)
    bar_total(Forecast(schedule, made_in * minute), bar)
  })
}

pub fn points(once_ended: [Int], present: Forecast) -> List<Int> {
  // The present forecast has no say in a bar that has ended, and is all that the others show.
  claim result.size == bars
  claim every bar, total in result {
    total
      == if bar * 5 + 5 <= present.made_in {
        once_ended[bar]
      } else {
        present.total_from(bar * 5, 5)
      }
  }

  ended = present.made_in / bar_minutes
  List.filled_by(bars, bar => if bar < ended { once_ended[bar] } else { bar_total(present, bar) })
}

fn bar_total(made: Forecast, bar: Int) -> Int { made.total_from(bar * bar_minutes, bar_minutes) }
