import icons { Icon }
import widgets/toasts
import ./map/airport_map { AirportMap }
import ./views/arrivals { Arrivals }
import ./views/figures { Figures }
import ./views/line_table { Lines }
import ./views/phone { Phone }
import ./views/playback { EveningPicker, Playback }
import ./views/rules_panel { RulesPanel }
import ./views/timeline { Timeline }

view Page() {
  <div class="console dark">
    <header class="top">
      <h1><Icon name={icons.plane_landing}/>"The Holding Lot"</h1>
      <EveningPicker/>
    </header>
    <main>
      <section class="panel">
        <Figures/>
        <AirportMap/>
        <div class="transport"><Playback/><Timeline/></div>
      </section>
      <RulesPanel/>
      <div class="boards"><Arrivals/><Lines/></div>
      <Phone/>
    </main>
    <toasts.ToastList/>
  </div>
}
