// What one driver sees, and the manager's button to call them.
import icons { Icon }
import widgets/toasts
import ../advice { Advice }
import ../clock
import ../console
import ../following
import ../quotes { Quote }
import ../roster { Entry, Status }
import ../vehicles { Class }
import ../wording

table instruction(status: Status) -> Str {
  :at_curb   => "Wait at the curb for your rider."
  :circling  => "The curb is full. Go round again."
  :called    => "You're called. Drive to the curb."
  :in_lane   => "Wait in the feeder lane until you're let through."
  :sent_back => "No rider yet. Wait in the lot. You keep your place."
  :returning => "That's a short fare, so a place is held for you."
  :parked    => "Stay in the lot until you're called."
}

pub view Phone() {
  // The phone takes the focus when a button that had it goes.
  <aside class="phone" aria-label="Driver's phone" tabindex="-1">
    <p class="top-bar">
      <span>{clock.time_of_day(console.now)}</span><span>"Driver's phone"</span>
    </p>
    if following.driver is some(driver) {
      person = console.tonight.driver(driver)
      <h2>
        "{person.name} "
        <small class="muted">{person.class.label}</small>
        if following.entry?.has_pass == true { <span class="pass">"Pass"</span> }
      </h2>
      if following.entry is some(entry) {
        if following.is_chosen and entry.status is :parked | :sent_back {
          <CallForward entry={entry} class={person.class}/>
        }
        <PlaceInLine entry={entry} class={person.class}/>
      } else {
        <p class="message">{whereabouts(driver)}</p>
      }
    } else {
      <p class="message">"Nobody is in the Standard line."</p>
    }
    <div class="foot">
      if following.is_chosen {
        <button class="small" on.click={following.follow(none)}>"Stop following"</button>
      } else {
        <small class="muted">"Pick a car or a name to follow that driver."</small>
      }
    </div>
  </aside>
}

fn whereabouts(driver: Int) -> Str {
  car = console.airport.fleet.cars.get(driver) else return "You're working in town."
  if car.rider is none {
    "You'll join the back of the line at the lot."
  } else {
    "You have a rider. Drive safely."
  }
}

// Drivers are called in order, so only a line's next driver has the button.
view CallForward(entry: Entry, class: Class) {
  fn call() {
    if console.call_driver(entry.driver) { toasts.show(wording.called(entry.name)) }
  }

  if console.airport.fleet.is_next(entry.driver) {
    <button on.click={call()}><Icon name={icons.megaphone}/>"Call forward"</button>
  } else if console.airport.fleet.next_to_call(class) is some(next) {
    <small class="muted turn">
      "Drivers are called in order, and {console.tonight.driver(next).name} is next."
    </small>
  }
}

view PlaceInLine(entry: Entry, class: Class) {
  <p class="message">{instruction(entry.status)}</p>
  <p class="quote">
    <small class="muted">"Your wait for a rider, from place {entry.place}"</small>
    <strong>{wording.quoted_wait(entry.quote.minutes)}</strong>
  </p>
  <GoingFirst quote={entry.quote}/>
  if console.rules.sends_advice { <AdviceCard advice={entry.advice} class={class}/> }
}

view GoingFirst(quote: Quote) {
  ahead = quote.ahead

  <dl class="ahead">
    <dt>"Already called"</dt><dd>{ahead.forward}</dd>
    <dt>"In the lot with a pass"</dt><dd>{ahead.with_pass}</dd>
    <dt>"Returning with a pass"</dt><dd>{ahead.returning}</dd>
    <dt>"Joined before you"</dt><dd>{ahead.queued}</dd>
    if quote.meanwhile > 0 {
      <dt>"Likely called while you're away"</dt><dd>{quote.meanwhile}</dd>
    }
    <dt class="total">"Going before you"</dt><dd class="total">{quote.going_first()}</dd>
  </dl>
}

view AdviceCard(advice: Advice, class: Class) {
  <p class="advice verdict-{advice.verdict.name}">
    <strong class="toned">{advice.verdict.label}</strong>
    <span>
      if advice.wait_minutes is some(wait) {
        "A typical {wording.dollars(advice.fare_cents)} fare"
        if advice.top_up_cents > 0 {
          " plus an average top-up of {wording.dollars(advice.top_up_cents)}"
        }
        ", over {wait} min unpaid and a {advice.trip_minutes} min trip, "
        "makes {wording.dollars(advice.hourly_cents)} an hour. "
      } else {
        "The forecast has no rider for your place. "
      }
      "Town pays {wording.dollars(class.town_cents)} an hour."
    </span>
  </p>
}
