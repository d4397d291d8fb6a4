// The runway, baggage claim and the riders who are waiting outside it.
import math { tau }
import ../console
import ./airport_map { Placed }
import ./crowds { Belt, gate_x, gates, runway_y, taxiway_y }

const people_in_ring = 14
const people_in_row = 50

pub view Airfield() {
  <path class="taxiway" d="M630 {runway_y} Q610 {runway_y} 595 51 T560 {taxiway_y} H56"/>
  <path class="runway" d="M24 {runway_y} H1086"/>
  <path class="runway-line" d="M80 {runway_y} H1030"/>
  <path class="threshold" d="M46 20 v25 M1064 20 v25"/>
  <path class="runway-lights" d="M24 14 H1088 M24 50 H1088"/>
  for gate in 0..gates {
    <path class="lead-in" d="M{gate_x(gate) + 40.0} {taxiway_y} h-16 q-24 0 -24 24 V140"/>
  }
  for plane in crowds.planes(console.tonight, console.now) {
    <Placed pose={plane.pose}>
      <path
        class="plane"
        d="M24 0 q-2 -3 -8 -3 H6 L-8 -23 h-4 L-4 -3 H-16 l-6 -7 h-3 L-22 0 L-25 10 h3 l6 -7 H-4 L-12 23 h4 L6 3 H16 q6 0 8 -3"
      />
    </Placed>
  }
}

pub view Terminal() {
  <rect class="sidewalk" x="30" y="250" width="540" height="42" rx="6"/>
  <rect class="building hall" x="30" y="142" width="540" height="120" rx="10"/>
  <text class="place-name middle" x="300" y="255">"BAGGAGE CLAIM"</text>
  for gate, belt in crowds.belts(console.airport) key gate {
    <g transform="translate({gate_x(gate)} 196)"><BaggageBelt belt={belt}/></g>
  }
  for number, rider in console.airport.waiting_riders() key number {
    // The crowd spreads out from the middle of the curb.
    along = number % people_in_row
    side = if along % 2 == 0 { 1 } else { -1 }
    row = number / people_in_row % 3
    <circle
      class="rider class-{rider.class.name}"
      cx={300 + side * 10 * ((along + 1) / 2) + row * 4}
      cy={285 - row * 8}
      r="3.5"
    />
  }
}

view BaggageBelt(belt: Belt?) {
  <rect class="belt" x="-12" y="-15" width="24" height="30" rx="7"/>
  if belt is some(busy) {
    <g class="claim stage-{busy.stage.name}">
      <text class="code middle" y="-37">{busy.code}</text>
      if busy.stage == :bags_out {
        <rect
          class="bags"
          x="-12"
          y="-15"
          width="24"
          height="30"
          rx="7"
          stroke-dashoffset={console.now / 5}
        />
      }
      for number in 0..busy.riders {
        ring = F64(number / people_in_ring)
        angle = tau * (F64(number * 5) + ring / 2.0) / F64(people_in_ring)
        <circle
          class="passenger"
          cx={(21.0 + 5.0 * ring) * angle.cos()}
          cy={(25.0 + 4.0 * ring) * angle.sin()}
          r="2.4"
        />
      }
      <text class="stage middle" y="42">{busy.stage.label}</text>
    </g>
  }
}
