// The flights that someone may see.
import ../../src/flights
import ./layout { Layout }

view FlightsScreen() at "/" in Layout {
  live listed = await Server.flights.list()

  <h1>"Flights"</h1>
  <ul class="list">
    for flight in @listed {
      <li>"{flight.plan.strip}: {flight.front.name} and {flight.rear.name}"</li>
    }
  </ul>
  <button on.click={Server.sign_out("/")}>"Sign out"</button>
}
