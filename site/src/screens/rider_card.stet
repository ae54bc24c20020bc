// One passenger on today's trip, with their money and the next thing to do about it.
import ../art/banknote { Notes }
import ../art/portrait { Portrait }
import ../art/street
import ../notices
import ../picking
import ../rules/cast { Person, Temper }
import ../rules/game { Game }
import ../rules/joining { Payment }
import ../rules/meeting { Stage }
import ../rules/money { Wad, naira }
import ../rules/progress
import ../rules/trip { Seat, Trip }
import ../session
import ../words/people
import ./favor { FavorRow }
import ./news
import ./wish { Wish }

type Status = waiting_ahead | fare_due | owed | joined | settled | left_unpaid

fn status_of(seat: Seat, trip: Trip) -> Status {
  if trip.stop.is_before(seat.ticket.from) { return :waiting_ahead }
  if not seat.has_paid { return :fare_due }
  if seat.share is not none { return :joined }
  if seat.owed() == 0 { return :settled }
  if seat.is_aboard_at(trip.stop) { :owed } else { :left_unpaid }
}

pub view RiderCard(seat: Seat, game: Game) {
  live person = seat.ticket.person
  live status = status_of(seat, game.trip)
  live sent_for = game.sender_for(@person).map(sender => "Sent for by {sender.label}")
  live ties = ties_at_stop(seat, game)

  // The button's label hides its text from a screen reader, so this says all of that again.
  live description = {
    var facts: List<Text> = [@person.temper.label, wish.as_it_stands(@person, game.heard())]
    if @sent_for is some(words) { facts.push(words) }
    facts += @ties.map(tie => "{tie.stage.label} with {tie.other.label}")
    facts.join(". ")
  }

  fn pick() {
    match @status {
      :owed => picking.toggle(seat)
      :waiting_ahead =>
        notices.show("{@person.label} doesn't board until {seat.ticket.from.label}.")
      :fare_due => notices.show("Take {@person.label}'s fare first.")
      :left_unpaid => notices.show("{@person.label} has already got off.")
      :joined | :settled => notices.show("{@person.label} has no change left to collect.")
    }
  }

  <li class="rider is-{@status.name}" data-person={@person.name}>
    <button
      class="who plain"
      aria-label="Pick {@person.label}"
      aria-description={@description}
      aria-pressed={picking.people.has(@person)}
      aria-disabled={@status != :owed}
      on.click={pick()}
    >
      <Portrait person={@person} mood={street.mood_of(seat, game.trip.stop)}/>
      <span class="about">
        <span class="name-line"><b>{@person.label}</b> <TemperTag temper={@person.temper}/></span>
        <Wish person={@person} heard={game.heard()}/>
        if @sent_for is some(words) { <span class="sent-for">{words}</span> }
        for tie in @ties key tie.other {
          <span class="tie tone-{tie.stage.tone.name}">
            "{tie.stage.label} · {tie.other.label}"
          </span>
        }
      </span>
    </button>
    if @status == :fare_due and game.has_news(@person) { <span class="has-news">"Has news"</span> }
    <Money seat={seat} trip={game.trip}/>
    <FavorRow seat={seat} game={game}/>
  </li>
}

data Tie { other: Person, stage: Stage }

// Recalls how a passenger who may yet be joined stands with the others who get off at their stop.
fn ties_at_stop(seat: Seat, game: Game) -> List<Tie> {
  if status_of(seat, game.trip) is :joined | :settled | :left_unpaid { return [] }
  person = seat.ticket.person
  near = game.trip.seats.filter(it => it.ticket.to == seat.ticket.to).map(it => it.ticket.person)
  progress.latest(game.heard())
    .filter(story => story.couple.has(person) and not story.after.is_lasting)
    .map(story => Tie { other: story.couple.other(person), stage: story.after })
    .filter(tie => near.has(tie.other))
}

view Money(seat: Seat, trip: Trip) {
  <div class="money">
    match status_of(seat, trip) {
      :waiting_ahead => {
        <span class="account">
          "Boards at {seat.ticket.from.label}"
          <small>
            if seat.ticket.change() == 0 {
              "Has the exact fare"
            } else {
              "Will be owed {naira(seat.ticket.change())}"
            }
          </small>
        </span>
        <Notes wad={seat.ticket.offer}/>
      }
      :fare_due => <FareDue seat={seat}/>
      :owed => <ChangeDue seat={seat} trip={trip}/>
      :joined => <SharedPart seat={seat} trip={trip}/>
      :settled => <span class="account">
        match (seat.received, seat.gift) {
          (0, 0) => "Paid the exact fare"
          (change, 0) => "Got {naira(change)} change"
          (0, gift) => "Let you keep {naira(gift)}"
          (change, gift) => "Got {naira(change)}, and let you keep {naira(gift)}"
        }
      </span>
      :left_unpaid => <span class="account">"Left, still owed {naira(seat.owed())}"</span>
    }
  </div>
}

pub view TemperTag(temper: Temper) {
  <span class="temper temper-{temper.name}" data-tip={people.nature(temper)}>{temper.label}</span>
}

// Take is on the left and Pay on the right, so that a double click can't do both.
view FareDue(seat: Seat) {
  live ticket = seat.ticket

  <button
    class="small take"
    aria-label="Take {@ticket.person.label}'s fare"
    on.click={news.take_fares([@ticket.person])}
  >
    "Take" <Notes wad={@ticket.offer}/>
  </button>
  <span class="account">
    "Fare {naira(@ticket.fare)}"
    if @ticket.old_debt > 0 {
      <small class="bad">"You still owe {naira(@ticket.old_debt)}"</small>
    }
  </span>
}

view ChangeDue(seat: Seat, trip: Trip) {
  live person = seat.ticket.person
  live change = trip.till.hand.ways_to_make(seat.owed()).first()

  <span class="account"><b>"Owed {naira(seat.owed())}"</b></span>
  if @change is some(notes) {
    <button
      class="small pay"
      aria-label="Pay {@person.label}"
      on.click={session.play(:give(Payment { person: @person, notes }))}
    >
      "Pay" <Notes wad={notes}/>
    </button>
  } else {
    <span class="no-change">"No change"</span>
  }
}

view SharedPart(seat: Seat, trip: Trip) {
  share = seat.share else return
  others = trip.holders(share.group).filter(it => it != seat.ticket.person)

  <span class="account">"Has {naira(share.amount)} of this, with {people.names(others)}"</span>
  <Notes wad={Wad.single(trip.shared_notes[share.group].note)}/>
}
