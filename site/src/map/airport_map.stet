// The airport from above.
import ../advice { Verdict }
import ../console
import ../curb
import ../following
import ../vehicles { Class }
import ../wording
import ./layout { Marker }
import ./route { Pose }
import ./terminal { Airfield, Terminal }

pub view AirportMap() {
  live markers = layout.markers(console.airport, console.rosters)
  live glide_ms = if console.is_playing { console.speed.beat_ms } else { 0 }

  <div class="map" style.--glide="{@glide_ms}ms">
    <svg viewBox="0 0 {layout.width} {layout.height}" role="img" aria-label="Map of the airport">
      <Airfield/>
      <Terminal/>
      <Roads/>
      <Curb/>
      <FeederLane/>
      <Lot/>
      for marker in @markers { <CarMarker marker={marker}/> }
      for marker in @markers {
        if following.is_chosen and marker.driver == following.driver { <Callout marker={marker}/> }
      }
    </svg>
  </div>
  <small class="narrow-only muted">"Swipe the map to see the lot →"</small>
  <Legend/>
}

// A matrix makes the browser turn the short way round, which an angle wouldn't.
pub view Placed(pose: Pose, children: view()) {
  <g
    class="placed"
    style.transform="matrix({pose.dx}, {pose.dy}, {-pose.dy}, {pose.dx}, {pose.x}, {pose.y})"
  >
    children()
  </g>
}

view Roads() {
  live roads = [
    layout.to_curb,
    layout.lap,
    layout.to_lot,
    layout.to_hotels,
    layout.from_hotels,
    layout.to_city,
    layout.from_lane,
    layout.lane_to_lot,
  ]
    .map(road => road.path())
    .join(" ")

  <path class="verge" d={@roads}/>
  <path class="road" d={@roads}/>
  <path class="center-line" d={layout.to_curb.path()}/>
  <text class="place-name" x="12" y="314">"← CITY"</text>
  <text class="place-name" x="634" y="169">"10 MIN DRIVE"</text>
  <text class="place-name" x="580" y="460">"BACK TO THE LOT →"</text>
  <rect class="building" x="966" y="378" width="120" height="74" rx="8"/>
  <path class="windows" d="M982 394 h90 M982 404 h90"/>
  <text class="place-name middle" x="1026" y="426">"HOTELS"</text>
  <text class="caption middle" x="1026" y="441">"short fares"</text>
}

view Curb() {
  live circling = console.airport.fleet.cars.count((_, car) => car.spot == :circling)
  live at_entrance = console.airport.fleet.cars.count((_, car) => car.spot == :at_entrance)

  <rect class="pavement" x="156" y="292" width="440" height="32"/>
  for number in 0..curb.spaces {
    pose = layout.curb_space(number)
    <rect class="space" x={pose.x - 20.0} y={pose.y - 11.0} width="40" height="22" rx="3"/>
  }
  <g class="crowding" class.crowded={@circling + @at_entrance > 0}>
    <text class="count middle" x="300" y="384">
      "{@circling} circling"
      if @at_entrance > 0 { ", {@at_entrance} at the entrance" }
    </text>
    <text class="caption middle" x="300" y="402">"The curb has {curb.spaces} spaces"</text>
  </g>
}

view FeederLane() {
  live places = console.rules.lane_places
  live cars = console.airport.fleet.cars_in_lane()

  <g class="feeder">
    <rect class="building" x="529" y="353" width="204" height="42" rx="8"/>
    for number in 0..@places {
      pose = layout.lane_place(number)
      <rect class="space" x={pose.x - 12.0} y={pose.y - 8.0} width="24" height="16" rx="3"/>
    }
    <text class="place-name middle" x="676" y="320">"FEEDER LANE"</text>
    <text class="count middle" x="676" y="343">
      if console.rules.is_lane_open() { "{@cars} of {@places}" } else { "Closed" }
    </text>
  </g>
}

view Lot() {
  <rect class="building" x="738" y="76" width="348" height="284" rx="10"/>
  <text class="place-name" x="752" y="95">"HOLDING LOT"</text>
  for class in Class.all {
    entries = console.rosters[class]
    <text class="caption line-name" x="752" y={layout.stalls_top(class) - 6.0}>
      "{class.label} · {entries.size} in line, {entries.count(entry => entry.is_forward())} called"
    </text>
    for number in 0..class.stalls { <Stall pose={layout.stall(class, number)} class="vacant"/> }
    for number, entry in layout.stall_holders(entries) key number {
      <Stall
        pose={layout.stall(class, number)}
        class="kept verdict-{entry.advice.verdict.name}"
        class.held={entry.status == :returning}
      />
    }
  }
}

view Stall(pose: Pose, ...rect) {
  <rect x={pose.x - 9.0} y={pose.y - 14.0} width="18" height="28" rx="3" .../>
}

// A car may drive off before a click ends, so a mouse picks it as it's pressed. A finger or a pen
// picks it as it lifts, which the car doesn't hear of if the touch has become a scroll.
fn can_scroll(event: PointerEvent) -> Bool { event.touch or event.pen }

view CarMarker(marker: Marker) {
  <Placed pose={marker.pose}>
    <g
      class="car class-{marker.class.name}"
      class.with-pass={marker.has_pass}
      data-driver={marker.driver}
      on.pointerdown={if not can_scroll(event) { following.follow(marker.driver) }}
      on.pointerup={if can_scroll(event) { following.follow(marker.driver) }}
    >
      <rect
        class="body"
        x="-10.5"
        y="-5.5"
        width="21"
        height="11"
        rx={if marker.class == :xl { 2 } else { 4 }}
      />
      <path
        class="glass"
        d="M2 -4 l3.5 -0.5 q1.5 4.5 0 9 l-3.5 -0.5 z M-6 -3.6 l-2 -0.4 v8 l2 -0.4 z"
      />
      if marker.has_rider { <circle class="glass" cx="-2" r="2"/> }
    </g>
  </Placed>
}

view Callout(marker: Marker) {
  live label = console.tonight.driver(marker.driver).name
    + (following.entry.map(
      entry => " · #{entry.place} · {wording.quoted_wait(entry.quote.minutes)}"
    ) else "")
  live half = F64(@label.char_count()) * 3.3 + 8.0

  // The label stays on the map when its car is near an edge.
  live shift = marker.pose.x.clamp(@half, F64(layout.width) - @half) - marker.pose.x

  <Placed pose={Pose { ..marker.pose, dx: 1, dy: 0 }}>
    <g class="callout">
      <circle r="15"/>
      <rect x={@shift - @half} y="-40" width={2.0 * @half} height="22" rx="11"/>
      <text class="middle" x={@shift} y="-25">{@label}</text>
    </g>
  </Placed>
}

view Legend() {
  <ul class="legend">
    for class in Class.all { <li class="class-{class.name}">{class.label}</li> }
    <li class="with-pass">"Has a pass"</li>
    <li class="with-pass hollow">"Held for a returning pass"</li>
    for verdict in Verdict.all {
      <li class="verdict-{verdict.name} square">{verdict.label}</li>
    }
  </ul>
}
