// The evening's figures so far.
import ../console
import ../curb
import ../metrics { Metric, Outcome }
import ../wording

pub view Figures() {
  live outcome = Outcome(console.airport)

  <dl class="figures" aria-label="So far this evening">
    <Figure metric={:rider_wait} outcome={@outcome}>
      "{console.airport.waiting_riders().size} at the curb now"
    </Figure>
    <Figure metric={:overflow} outcome={@outcome}>
      "{console.airport.cars_at_terminal().with_noun("car", "cars")} for {curb.spaces} spaces now"
    </Figure>
    <Figure metric={:driver_wait} outcome={@outcome}>
      "Quotes kept: {wording.percent(console.airport.ledger.quotes_kept_percent())}"
    </Figure>
    <Figure metric={:hourly} outcome={@outcome}>
      "{Metric.unlucky_hourly.label}: {Metric.unlucky_hourly.shown(@outcome)}"
    </Figure>
  </dl>
}

view Figure(metric: Metric, outcome: Outcome, children: view()) {
  <div>
    <dt>{metric.label}</dt>
    <dd class="figure">{metric.shown(outcome)}</dd>
    <dd class="note">children()</dd>
  </div>
}
