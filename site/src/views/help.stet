// What the page is for, and what its figures mean.
import icons { Icon }
import widgets/dialog

pub view Help() {
  var is_open = false

  <button class="ghost" on.click={@is_open = true}><Icon name={icons.info}/>"How it works"</button>
  if @is_open {
    <dialog.Dialog aria-label="Guide" on.close={@is_open = false}>
      <div class="stack">
        <h2 tabindex="-1" autofocus>"You run the airport queue"</h2>
        <p>
          "Drivers wait ten minutes from a curb with six spaces. Call them late, and riders stand "
          "about. Call them early, and they circle the terminal. The console calls them from its "
          "forecast, by the rules that you set. If a line runs dry, it asks drivers from town, which "
          "is ten minutes from the lot and never runs out."
        </p>
        <p>
          "On a touch screen, tap the chart or a slider, or drag it sideways. A swipe that scrolls "
          "the page changes nothing."
        </p>
        <CallingByHand/>
        <Curb/>
        <FeederLane/>
        <Promises/>
        <Glossary/>
        <button class="primary" on.click={@is_open = false}>"Got it"</button>
      </div>
    </dialog.Dialog>
  }
}

view CallingByHand() {
  <h3>"Calling a driver yourself"</h3>
  <p>
    "Pick a car or a name to see that driver's phone. If they're the next to be called in their "
    "class, it has a " <b>"Call forward"</b> " button, which calls them at once, even while the "
    "evening is paused. If they're waiting behind someone else, it says who's next."
  </p>
}

view Curb() {
  <h3>"At a full curb"</h3>
  <p>
    "A car with a rider never starts a lap, though it finishes one that it's on. It takes the space "
    "of the car that has idled longest without a rider. If all six have riders, it waits at the "
    "entrance. Cars there get the next spaces, in the order that their riders asked."
  </p>
}

view FeederLane() {
  <h3>"The feeder lane"</h3>
  <p>
    "Give it some places, and called cars wait there, a minute from the curb. Each is let through "
    "once its rider has asked and fewer than six cars are busy at the curb or about to be. If the "
    "lane is too full, the car that's been there longest is moved on to the terminal, room or no "
    "room. Drivers keep their places and passes. Quotes allow for that last minute, but not for a "
    "wait for room."
  </p>
}

view Promises() {
  <h3>"Whatever rules you choose"</h3>
  <ul>
    <li>"Each class is called in order. Only an earned pass goes ahead, and it works once."</li>
    <li>"A driver who's called and gets no rider keeps their place."</li>
    <li>"A quote counts everyone who goes first, even those still out on a short fare."</li>
  </ul>
}

view Glossary() {
  <h3>"The figures"</h3>
  <ul>
    <li><b>"Rider wait"</b>" is the mean time from asking for a car to getting in."</li>
    <li>
      <b>"Curb overflow"</b>
      " is the time with more cars at the terminal than spaces, rounded up to whole minutes. Cars "
      "that circle or wait at the entrance count too."
    </li>
    <li><b>"A peak"</b>" is the most cars, or waiting riders, at any 15-second step."</li>
    <li><b>"Driver wait"</b>" is the mean time from reaching the lot to getting a rider."</li>
    <li>
      <b>"A quote is kept"</b>
      " if the rider comes at most 10 minutes after the time given on joining. It isn't "
      "counted if the driver leaves before then."
    </li>
    <li>
      <b>"A pass is used"</b>
      " when its holder gets their next rider, and " <b>"given up"</b> " if they leave first. "
      "Either way it's gone."
    </li>
    <li><b>"Hourly pay"</b>" counts waiting too, even by drivers who leave with no fare."</li>
    <li>
      <b>"After short fare"</b>" is the hourly pay of those whose first fare was 5 miles or less."
    </li>
  </ul>
}
