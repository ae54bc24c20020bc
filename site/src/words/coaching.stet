// The driver's advice on the first day, which walks the player through paying, joining and
// delaying.
import ../rules/cast { Person }
import ../rules/trip { Trip }

pub fn advice(trip: Trip) -> Str? {
  if trip.is_over() { return none }
  if trip.aboard().any(seat => not seat.has_paid) {
    return if trip.stop == :ojota {
      "Oya, conductor! Start by taking everyone's fare."
    } else {
      "New passengers bring new notes. Take their fares."
    }
  }

  if owed(trip, :pa_coker) > 0 {
    return "Pa Coker gets off first. Pay him properly, while you can."
  }

  if owed(trip, :femi) == 500 and owed(trip, :zainab) == 500 {
    return "Femi and Zainab both get off at CMS, and are owed ₦1,000 between them. Pick them both, and join them."
  }

  if owed(trip, :blessing) > 0 and trip.stop == :ojota {
    return "Let Blessing wait. Somebody who needs a tailor is boarding at Maryland, so let's drive."
  }

  if owed(trip, :blessing) > 0 and owed(trip, :alhaja) > 0 {
    return "Blessing sews, and Alhaja needs a tailor. Ten minutes together might do it."
  }

  if owed(trip, :chief) > 0 or owed(trip, :ngozi) > 0 {
    return "Proud people hate to wait, and two of them will fight over a note. Pay them if you can."
  }

  "That's the job. Let's go!"
}

// What this person is owed, if they're on the bus.
fn owed(trip: Trip, person: Person) -> Int {
  trip.aboard().filter(seat => seat.ticket.person == person).sum(seat => seat.owed())
}
