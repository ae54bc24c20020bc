// The controls that move the trip along, and what driving on would cost.
import icons { Icon }
import widgets/dialog
import ../picking
import ../rules/money { naira }
import ../rules/reputation { Deed }
import ../rules/route { Stop }
import ../rules/trip { Seat, Trip }
import ../session
import ../words/people
import ./news

live unpaid = session.current.trip.aboard().filter(seat => not seat.has_paid)

pub fn take_all_fares() {
  if not @unpaid.is_empty() { news.take_fares(@unpaid.map(seat => seat.ticket.person)) }
}

// Lists those who are owed change, and whom driving on would bring to this deed.
fn facing(trip: Trip, deed: Deed?) -> List<Seat> {
  next = trip.stop.next() else return []
  trip.aboard().filter(seat => seat.owed() > 0 and reputation.deed_on_reaching(seat, next) == deed)
}

fn names_of(seats: [Seat]) -> Text { people.names(seats.map(seat => seat.ticket.person)) }

pub action drive() {
  skip if running

  trip = session.current.trip
  stranded = facing(trip, :left_unpaid)
  if @unpaid.is_empty() and not stranded.is_empty() {
    afterward = if session.current.day.is_last() {
      "there's no next ride to put it right"
    } else {
      "they'll ask for it when they next ride"
    }

    is_sure = await dialog.confirm(
      "Let {names_of(stranded)} off without change?",
      detail: "You'll still owe {naira(stranded.sum(seat => seat.owed()))}, and {afterward}.",
      accept: "Drive anyway",
      decline: "Go back",
    )

    // The game may have moved on in another tab while the question was open.
    if not is_sure or session.current.trip != trip { return }
  }

  if session.play(:drive) { picking.clear() }
}

pub view Driving(trip: Trip, next: Stop) {
  <div class="driving">
    <div class="controls">
      <button
        class="icon"
        aria-label="Take it back"
        data-tip="Take back the last notes or favor"
        disabled={not session.can_undo}
        on.click={session.undo()}
      >
        <Icon name={icons.undo_2}/>
      </button>
      <button
        class.primary={not @unpaid.is_empty()}
        disabled={@unpaid.is_empty()}
        on.click={take_all_fares()}
      >
        "Take all fares"
      </button>
      <button
        class.primary={@unpaid.is_empty()}
        disabled={not @unpaid.is_empty()}
        on.click={drive()}
      >
        "Drive to {next.label}"
      </button>
    </div>
    if @unpaid.is_empty() {
      <ul class="outlook">
        <Outlook seats={facing(trip, none)} fate="can wait"/>
        <Outlook seats={facing(trip, :kept_waiting)} fate="will complain" deed={:kept_waiting}/>
        <Outlook seats={facing(trip, :left_unpaid)} fate="will get off unpaid" deed={:left_unpaid}/>
      </ul>
    }
  </div>
}

view Outlook(seats: [Seat], fate: Str, deed: Deed? = none) {
  if seats.is_empty() { return }
  <li class.bad={deed is not none}>
    "{names_of(seats)} {fate}"
    if deed is some(cost) { " ({people.signed(cost.points * seats.size)})" }
  </li>
}
