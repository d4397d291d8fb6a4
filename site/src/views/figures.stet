// The evening's figures so far.
import ../console
import ../curb
import ../ledger
import ../wording

pub view Figures() {
  live books = console.airport.ledger

  <dl class="figures" aria-label="So far this evening">
    <Figure label="Rider wait" figure={wording.minutes(console.airport.mean_rider_wait())}>
      "{console.airport.waiting_riders().size} at the curb now"
    </Figure>
    <Figure label="Curb overflow" figure="{@books.overflow_minutes()} min">
      "{console.airport.cars_at_terminal().with_noun("car", "cars")} for {curb.spaces} spaces now"
    </Figure>
    <Figure label="Driver wait" figure={wording.minutes(ledger.mean(@books.driver_waits))}>
      "Quotes kept: {wording.percent(@books.quotes_kept_percent())}"
    </Figure>
    <Figure label="Hourly pay" figure={wording.dollars(@books.everyone.hourly_cents())}>
      "After short fare: {wording.dollars(@books.unlucky.hourly_cents())}"
    </Figure>
  </dl>
}

view Figure(label: Str, figure: Str, children: view()) {
  <div>
    <dt>{label}</dt>
    <dd class="figure">{figure}</dd>
    <dd class="note">children()</dd>
  </div>
}
