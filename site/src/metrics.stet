// The figures that an evening is judged by: how each is worked out, labeled and written.
import fields
import ./airport { Airport }
import ./ledger
import ./wording

// Waits are in seconds, overflow is in minutes, and money is in cents.
pub data Outcome {
  rider_wait: Int?,
  overflow: Int,
  driver_wait: Int?,
  hourly: Int?,
  unlucky_hourly: Int?,
  top_ups: Int,
}

pub Outcome is fields.Fields

// The evening so far.
pub fn Outcome.new(airport: Airport) -> Outcome {
  books = airport.ledger
  Outcome {
    rider_wait: airport.mean_rider_wait(),
    overflow: books.overflow_minutes(),
    driver_wait: ledger.mean(books.driver_waits),
    hourly: books.everyone.hourly_cents(),
    unlucky_hourly: books.unlucky.hourly_cents(),
    top_ups: books.top_up_cents,
  }
}

// Each is named after its field in Outcome.
pub table Metric | label: Str         | more_is_better: Bool {
  rider_wait     | "Rider wait"       | false
  overflow       | "Curb overflow"    | false
  driver_wait    | "Driver wait"      | false
  hourly         | "Hourly pay"       | true
  unlucky_hourly | "After short fare" | true
  top_ups        | "Top-ups"          | false
}

pub fn Metric.of(self, outcome: Outcome) -> Int? {
  match self {
    :rider_wait => outcome.rider_wait
    :overflow => outcome.overflow
    :driver_wait => outcome.driver_wait
    :hourly => outcome.hourly
    :unlucky_hourly => outcome.unlucky_hourly
    :top_ups => outcome.top_ups
  }
}

pub fn Metric.write(self, amount: Int?) -> Text {
  match self {
    :rider_wait | :driver_wait => wording.minutes(amount)
    :overflow => "{amount else 0} min"
    :hourly | :unlucky_hourly | :top_ups => wording.dollars(amount)
  }
}

pub fn Metric.shown(self, outcome: Outcome) -> Text { @write(@of(outcome)) }

pub type Trend = better | worse | same

// Says how one outcome differs from another. A difference that's too small to show is none at all.
pub fn Metric.compare(self, ours: Outcome, theirs: Outcome) -> (Trend, Text) {
  (some(our_amount), some(their_amount)) = (@of(ours), @of(theirs)) else return (:same, "")
  gap = @write((our_amount - their_amount).abs())
  if gap == @write(0) { return (:same, "The same") }
  is_more = our_amount > their_amount
  trend: Trend = if is_more == @more_is_better { :better } else { :worse }
  (trend, if is_more { "{gap} more" } else { "{gap} less" })
}
