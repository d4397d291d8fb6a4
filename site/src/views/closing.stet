// What covers the map once the evening is over.
import ../console

pub view Closing() {
  live books = console.airport.ledger

  <div class="closing" role="status">
    <h3>"The lot is closed"</h3>
    <ul>
      <li><b>{@books.rider_waits.size}</b>" riders picked up"</li>
      <li><b>{@books.peak_cars()}</b>" cars at the terminal at worst"</li>
      <li><b>{@books.sent_back}</b>" sent back with their place kept"</li>
      if @books.was_lane_open {
        <li><b>{@books.moved_on}</b>" moved on from the feeder lane"</li>
      }
      <li><b>{console.airport.left_without_fare()}</b>" left without a fare"</li>
    </ul>
    <button class="primary" on.click={console.show(:compare)}>
      "See how other rules would have done"
    </button>
  </div>
}
