import icons { Icon }
import widgets/tabs
import widgets/toasts
import ./console { Screen }
import ./dispatch
import ./fleet { Fleet }
import ./map/airport_map { AirportMap }
import ./rules { Rules }
import ./simulation
import ./views/arrivals { Arrivals }
import ./views/closing { Closing }
import ./views/compare { Compare }
import ./views/figures { Figures }
import ./views/help { Help }
import ./views/line_table { Lines }
import ./views/phone { Phone }
import ./views/playback { EveningPicker, Playback }
import ./views/rules_panel { RulesPanel }
import ./views/timeline { Timeline }

// No control goes around the functions whose claims say who gets a rider, and who leaves a line.
claim never uses Fleet.give_rider except [dispatch.run]
claim never uses Fleet.remove except [simulation.step]

// The rules are asked what a fare earns only as it's assigned, so no later change can reach it.
claim never uses Rules.earns_pass except [Fleet.give_rider]
claim never uses Rules.top_up_cents except [Fleet.give_rider]

view Page() {
  <div class="console dark">
    <header class="top">
      <h1><Icon name={icons.plane_landing}/>"The Holding Lot"</h1>
      <tabs.Tabs
        id="screens"
        aria-label="Screens"
        items={Screen.all}
        selected={console.screen}
        on.select={console.show(value)}
      >
        view label(screen) { {screen.label} }
      </tabs.Tabs>
      <EveningPicker/>
      <Help/>
    </header>
    <tabs.Panel id="screens">
      <main>
        match console.screen {
          :watch => <Watch/>
          :compare => <Compare/>
        }
        <RulesPanel/>
      </main>
    </tabs.Panel>
    <toasts.ToastList/>
  </div>
}

view Watch() {
  <section class="panel">
    <Figures/>
    <div class="scene">
      <AirportMap/>
      if console.is_over { <Closing/> }
    </div>
    <div class="transport"><Playback/><Timeline/></div>
  </section>
  <div class="boards"><Lines/><Arrivals/></div>
  <Phone/>
}
