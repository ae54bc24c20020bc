// The working day: the passengers, grouped by where they get off, and the notes in hand.
import ../art/street { Street }
import ../rules/game { Game }
import ../rules/route { Stop }
import ../words/calendar
import ../words/coaching
import ./driving { Driving }
import ./evening { Evening }
import ./hand { Hand }
import ./outings { Outings }
import ./proposal { Proposal }
import ./rider_card { RiderCard }

pub view Bus(game: Game) {
  <Street key={game.day} trip={game.trip} sky={game.day.sky}/>
  <Headline game={game}/>
  if game.trip.stop.next() is some(next) {
    <div class="workday">
      <div class="stops">
        for stop in route.destinations { <Destination game={game} stop={stop}/> }
      </div>
      <aside class="pouch" aria-label="Your hand">
        <Hand trip={game.trip}/>
        <Driving trip={game.trip} next={next}/>
        <Proposal game={game}/>
      </aside>
    </div>
  } else {
    <Evening game={game}/>
  }
}

view Headline(game: Game) {
  <p class="headline" role="status">
    if game.day == :first_day and coaching.advice(game.trip) is some(advice) {
      "Driver: “{advice}”"
    } else {
      {calendar.headline(game.day)}
    }
  </p>
}

view Destination(game: Game, stop: Stop) {
  live is_next = game.trip.stop.next() == stop
  live is_passed = not game.trip.stop.is_before(stop)

  <section
    class="destination"
    class.is-next={@is_next}
    class.is-passed={@is_passed}
    data-stop={stop.name}
  >
    <h2>
      if @is_passed { "Got off at {stop.label}" } else { "Off at {stop.label}" }
      if @is_next { <small>"Next stop"</small> }
    </h2>
    if @is_passed { <Outings game={game} stop={stop}/> }
    <ul tabindex="-1">
      for seat in game.trip.seats.filter(it => it.ticket.to == stop) key seat.ticket.person {
        <RiderCard seat={seat} game={game}/>
      }
    </ul>
  </section>
}
