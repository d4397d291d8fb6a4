// The line for one class of vehicle. Only this file can change one, so its claims hold everywhere.
import ./rules { Rules }

// A lower tier goes first. Drivers who were sent back share a tier with those who are called, which
// is how they keep their places. A returning driver has a pass, but isn't at the lot yet.
pub table Standing | tier: Int | can_be_called: Bool {
  called           | 0         | false
  sent_back        | 0         | true
  priority         | 1         | true
  returning        | 1         | false
  queued           | 2         | true
}

// Tickets count up, and a driver takes a new one on entering a tier.
pub data Place { driver: Int, ticket: Int, standing: Standing, has_pass: Bool }

pub spec fn is_entitled_before(first: Place, second: Place) -> Bool {
  first.standing.tier < second.standing.tier
    or (first.standing.tier == second.standing.tier and first.ticket < second.ticket)
}

pub type Line {
  pub readonly places: List<Place> = [],
  pub readonly passes_earned: Int = 0,
  pub readonly passes_used: Int = 0,
  pub readonly passes_given_up: Int = 0,
  next_ticket: Int = 0,
}
  // The places are in order of entitlement.
  claim every later in 0..@places.size {
    every earlier in 0..later { is_entitled_before(@places[earlier], @places[later]) }
  }
  // Nobody has two places.
  claim every later in 0..@places.size {
    every earlier in 0..later { @places[earlier].driver != @places[later].driver }
  }
  // Nobody is called while a driver who was sent back from ahead of them still waits.
  claim every later in 0..@places.size {
    every earlier in 0..later {
      if @places[later].standing == :called { @places[earlier].standing == :called }
    }
  }
  // Only a pass gives priority, and nobody with a pass is left in the queue.
  claim every place in @places {
    place.standing.tier == 0 or place.has_pass == (place.standing.tier == 1)
  }
  // Every pass that was earned is held by one driver, used or given up, and only one of those.
  claim @passes_earned == @places.count(place => place.has_pass) + @passes_used + @passes_given_up
  // A pass is used only when it gets its holder a fare, and given up only when they leave.
  claim every method except [give_fare] { @passes_used == old @passes_used }
  claim every method except [leave] { @passes_given_up == old @passes_given_up }
  // Whatever happens to the line, nobody new gets ahead of a driver who's at the airport.
  claim every method { is_nobody_overtaken(old @places, @places) }
  // Stepping stone for the order: a new ticket is later than all the others.
  claim every place in @places { place.ticket < @next_ticket }

// Whoever is ahead of a driver was ahead of them before, unless that driver is out on a short fare.
pub spec fn is_nobody_overtaken(before: [Place], after: [Place]) -> Bool {
  opaque

  every place in after {
    every was in before {
      if was.driver == place.driver and place.standing != :returning {
        every other in after {
          if is_entitled_before(other, place) {
            any earlier in before {
              earlier.driver == other.driver and is_entitled_before(earlier, was)
            }
          }
        }
      }
    }
  }
}

pub fn Line.new() -> Line { Line {} }

pub fn Line.position_of(self, driver: Int) -> Int? {
  @places.find_where(place => place.driver == driver)
}

pub fn Line.called_count(self) -> Int { @places.count(place => place.standing == :called) }

// A newcomer goes to the very back, without a pass. Joining twice changes nothing.
pub fn Line.join(edit self, driver: Int) {
  spec newcomer = Place { driver, ticket: old @next_ticket, standing: :queued, has_pass: false }
  spec was_in_line = any place in old @places { place.driver == driver }
  claim @places == if was_in_line { old @places } else { old @places + [newcomer] }
  claim @passes_earned == old @passes_earned

  if @position_of(driver) is not none { return }
  @places.push(Place { driver, ticket: @next_ticket, standing: :queued, has_pass: false })
  @next_ticket += 1
}

// Calls the next driver forward, and returns the place that they were called from.
pub fn Line.call_next(edit self) -> Place? {
  claim (result is none) == every place in old @places { not place.standing.can_be_called }
  claim if result is none { identical(self, old self) }
  claim if result is some(chosen) { (old @places).has(chosen) and chosen.standing.can_be_called }

  // Nobody who could have been called is passed over.
  claim if result is some(chosen) {
    every other in old @places {
      not (other.standing.can_be_called and is_entitled_before(other, chosen))
    }
  }

  claim if result is some(chosen) {
    any place in @places {
      place == Place { ..chosen, ticket: place.ticket, standing: :called }
    }
  }

  // The driver goes behind everyone who was already called.
  claim every place in @places {
    every other in old @places {
      if place.driver == result?.driver and other.standing == :called {
        is_entitled_before(other, place)
      }
    }
  }

  claim every other in old @places { result == other or @places.has(other) }
  claim every place in @places {
    if place.driver == result?.driver {
      place.standing == :called
    } else {
      (old @places).has(place)
    }
  }

  claim @places.size == old @places.size and @passes_earned == old @passes_earned

  from = try @places.find_where(place => place.standing.can_be_called)
  chosen = copy @places[from]
  if chosen.standing == :sent_back {
    @places[from].standing = :called
    return chosen
  }

  @places.remove(from)
  to = end_of_tier(@places, Standing.called.tier)
  @places.insert(to, Place { ..chosen, ticket: @next_ticket, standing: :called })
  @next_ticket += 1
  chosen
}

// Sends the last of the called drivers back without a passenger, and returns who that is.
pub fn Line.send_back(edit self) -> Int? {
  claim (result is none) == every place in old @places { place.standing != :called }
  claim result == (old @places).last_where(place => place.standing == :called)?.driver

  // Everyone keeps their position, their ticket and any pass, and the driver can be called again.
  claim @places.size == old @places.size and @passes_earned == old @passes_earned
  claim every position, place in old @places {
    @places[position]
      == if result == place.driver { Place { ..place, standing: :sent_back } } else { place }
  }

  last = try @places.find_last_where(place => place.standing == :called)
  @places[last].standing = :sent_back
  @places[last].driver
}

// Gives a fare to the driver at the front. That uses their place and any pass. A short fare earns
// a new pass, which holds a place for them from now on, so that every quote counts them.
pub fn Line.give_fare(edit self, miles: Int, rules: Rules) {
  require @places.size > 0 and @places[0].standing == :called
  spec served = old @places[0]
  spec is_earned = rules.gives_passes
    and miles <= rules.short_fare_miles
    and (if served.has_pass { rules.repeats_passes })
  claim @passes_used == old @passes_used + (if served.has_pass { 1 } else { 0 })
  claim @passes_earned == old @passes_earned + (if is_earned { 1 } else { 0 })
  claim @places.size == old @places.size - (if is_earned { 0 } else { 1 })
  claim is_earned == any place in @places { place.driver == served.driver }
  claim every place in @places {
    if place.driver == served.driver { place.standing == :returning }
  }

  // The new pass goes behind every older one, and ahead of the queue alone.
  claim every place in @places {
    every other in @places {
      if place.driver == served.driver and other != place {
        is_entitled_before(place, other) == (other.standing == :queued)
      }
    }
  }

  claim every other in old @places { other == served or @places.has(other) }

  front = @places.remove(0)
  if front.has_pass { @passes_used += 1 }
  if not rules.earns_pass(miles, front.has_pass) { return }

  held = Place { driver: front.driver, ticket: @next_ticket, standing: :returning, has_pass: true }
  to = end_of_tier(@places, held.standing.tier)
  @places.insert(to, held)
  @next_ticket += 1
  @passes_earned += 1
}

// A returning driver has reached the lot, and can now be called from the place that was held.
pub fn Line.check_in(edit self, driver: Int) {
  claim @places.size == old @places.size and @passes_earned == old @passes_earned
  claim every position, place in old @places {
    @places[position]
      == if place.driver == driver and place.standing == :returning {
        Place { ..place, standing: :priority }
      } else {
        place
      }
  }

  at = @position_of(driver) else return
  if @places[at].standing == :returning { @places[at].standing = :priority }
}

// A driver who leaves gives up their place and any pass.
pub fn Line.leave(edit self, driver: Int) {
  claim every place in @places { place.driver != driver and (old @places).has(place) }
  claim every other in old @places { other.driver == driver or @places.has(other) }
  spec had_pass = any place in old @places { place.driver == driver and place.has_pass }
  claim @passes_given_up == old @passes_given_up + (if had_pass { 1 } else { 0 })
  claim @passes_earned == old @passes_earned

  at = @position_of(driver) else return
  if @places.remove(at).has_pass { @passes_given_up += 1 }
}

fn end_of_tier(places: [Place], tier: Int) -> Int {
  places.find_where(place => place.standing.tier > tier) else places.size
}

// The other claims rely on the Standing table, so this says what its numbers have to mean: those
// who've been called go first, then the passes, and then the queue.
pub proof fn standings_are_in_order(first: Place, second: Place) {
  claim if first.standing is :called | :sent_back and second.standing is not :called | :sent_back {
    is_entitled_before(first, second)
  }

  claim if first.standing != :queued and second.standing == :queued {
    is_entitled_before(first, second)
  }

  // Passes go by their tickets alone, whether their drivers are back or not.
  claim Standing.priority.tier == Standing.returning.tier
  claim first.standing.can_be_called == (first.standing is not :called | :returning)
}

// A wasted call costs a driver nothing: whoever has just been sent back is the next to be called.
pub proof fn sent_back_goes_next(line: Line) { claim is_recalled_first(line) }

spec fn is_recalled_first(line: Line) -> Bool {
  var later = copy line
  sent = later.send_back()
  next = later.call_next()
  sent is none or next?.driver == sent
}
