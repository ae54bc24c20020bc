// The passengers whom the player has picked, to hand a note to or to send word by.
import ./rules/cast { Person }
import ./rules/trip { Seat }
import ./session

var picked: List<Person> = []

// Who is waiting to be told whom to send word to.
pub var sender: Person? = none

// Someone stops counting as picked once they're paid or have left.
pub live chosen =
  session.current.trip.aboard().filter(seat => seat.owed() > 0 and @picked.has(seat.ticket.person))

pub live people = @chosen.map(seat => seat.ticket.person)

// Only people who get off together can be joined, so picking from another stop starts afresh.
pub fn toggle(seat: Seat) {
  person = seat.ticket.person
  if @people.has(person) { return @picked.retain(other => other != person) }

  companions = @chosen.filter(other => other.ticket.to == seat.ticket.to)
  @picked = companions.map(other => other.ticket.person) + [person]
}

pub fn set_sender(person: Person?) { @sender = person }

pub fn clear() {
  @picked = []
  @sender = none
}
