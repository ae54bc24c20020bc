// One passenger on today's trip, with their money and the next thing to do about it.
import ../art/banknote { Notes }
import ../art/portrait { Portrait }
import ../art/street
import ../notices
import ../picking
import ../rules/game { Game }
import ../rules/joining { Payment }
import ../rules/money { Wad, naira }
import ../rules/progress
import ../rules/trip { Seat, Trip }
import ../session
import ../words/people
import ./facts { Fact, FactTag }
import ./favor { FavorRow }
import ./news

type Status = waiting_ahead | fare_due | owed | joined | settled | left_unpaid

fn status_of(seat: Seat, trip: Trip) -> Status {
  if trip.stop.is_before(seat.ticket.from) { return :waiting_ahead }
  if not seat.has_paid { return :fare_due }
  if seat.share is not none { return :joined }
  if seat.owed() == 0 { return :settled }
  if seat.is_aboard_at(trip.stop) { :owed } else { :left_unpaid }
}

pub view RiderCard(seat: Seat, game: Game) {
  live person = seat.ticket.person
  live status = status_of(seat, game.trip)
  live shown = facts_about(seat, game)

  fn pick() {
    match @status {
      :owed => picking.toggle(seat)
      :waiting_ahead =>
        notices.show("{@person.label} doesn't board until {seat.ticket.from.label}.")
      :fare_due => notices.show("Take {@person.label}'s fare first.")
      :left_unpaid => notices.show("{@person.label} has already got off.")
      :joined | :settled => notices.show("{@person.label} has no change left to collect.")
    }
  }

  <li class="rider is-{@status.name}" data-person={@person.name}>
    <button
      class="who plain"
      aria-label="Pick {@person.label}"
      aria-description={facts.read_aloud(@shown)}
      aria-pressed={picking.people.has(@person)}
      aria-disabled={@status != :owed}
      on.click={pick()}
    >
      <Portrait person={@person} mood={street.mood_of(seat, game.trip.stop)}/>
      <span class="about">
        <span class="name-line"><b>{@person.label}</b> <FactTag fact={@shown[0]}/></span>
        for i, fact in @shown[1..] key i { <FactTag fact={fact}/> }
      </span>
    </button>
    if @status == :fare_due and game.has_news(@person) { <span class="has-news">"Has news"</span> }
    <Money seat={seat} trip={game.trip}/>
    <FavorRow seat={seat} game={game}/>
  </li>
}

// All that the button says besides the name, which the first of these stands beside. The button's
// label hides its text from a screen reader, so this list is both drawn and given as its
// description.
fn facts_about(seat: Seat, game: Game) -> List<Fact> {
  person = seat.ticket.person
  var known: List<Fact> = [facts.temperament(person.temper), facts.wish(person, game.heard())]
  if game.sender_for(person) is some(sender) { known.push(facts.sent_for_by(sender)) }
  known + ties_at_stop(seat, game)
}

// Recalls how a passenger who may yet be joined stands with the others who get off at their stop.
fn ties_at_stop(seat: Seat, game: Game) -> List<Fact> {
  if status_of(seat, game.trip) is :joined | :settled | :left_unpaid { return [] }
  person = seat.ticket.person
  near = game.trip.seats.filter(it => it.ticket.to == seat.ticket.to).map(it => it.ticket.person)
  progress.latest(game.heard())
    .filter(story => story.couple.has(person) and not story.after.is_lasting)
    .filter(story => near.has(story.couple.other(person)))
    .map(story => facts.tie(story.after, story.couple.other(person)))
}

view Money(seat: Seat, trip: Trip) {
  <div class="money">
    match status_of(seat, trip) {
      :waiting_ahead => {
        <span class="account">
          "Boards at {seat.ticket.from.label}"
          <small>
            if seat.ticket.change() == 0 {
              "Has the exact fare"
            } else {
              "Will be owed {naira(seat.ticket.change())}"
            }
          </small>
        </span>
        <Notes wad={seat.ticket.offer}/>
      }
      :fare_due => <FareDue seat={seat}/>
      :owed => <ChangeDue seat={seat} trip={trip}/>
      :joined => <SharedPart seat={seat} trip={trip}/>
      :settled => <span class="account">
        match (seat.received, seat.gift) {
          (0, 0) => "Paid the exact fare"
          (change, 0) => "Got {naira(change)} change"
          (0, gift) => "Let you keep {naira(gift)}"
          (change, gift) => "Got {naira(change)}, and let you keep {naira(gift)}"
        }
      </span>
      :left_unpaid => <span class="account">"Left, still owed {naira(seat.owed())}"</span>
    }
  </div>
}

// Take is on the left and Pay on the right, so that a double click can't do both.
view FareDue(seat: Seat) {
  live ticket = seat.ticket

  <button
    class="small take"
    aria-label="Take {@ticket.person.label}'s fare"
    on.click={news.take_fares([@ticket.person])}
  >
    "Take" <Notes wad={@ticket.offer}/>
  </button>
  <span class="account">
    "Fare {naira(@ticket.fare)}"
    if @ticket.old_debt > 0 {
      <small class="bad">"You still owe {naira(@ticket.old_debt)}"</small>
    }
  </span>
}

view ChangeDue(seat: Seat, trip: Trip) {
  live person = seat.ticket.person
  live change = trip.till.hand.ways_to_make(seat.owed()).first()

  <span class="account"><b>"Owed {naira(seat.owed())}"</b></span>
  if @change is some(notes) {
    <button
      class="small pay"
      aria-label="Pay {@person.label}"
      on.click={session.play(:give(Payment { person: @person, notes }))}
    >
      "Pay" <Notes wad={notes}/>
    </button>
  } else {
    <span class="no-change">"No change"</span>
  }
}

view SharedPart(seat: Seat, trip: Trip) {
  share = seat.share else return
  others = trip.holders(share.group).filter(it => it != seat.ticket.person)

  <span class="account">"Has {naira(share.amount)} of this, with {people.names(others)}"</span>
  <Notes wad={Wad.single(trip.shared_notes[share.group].note)}/>
}
