// The change that people are owed, which carries over from day to day until they get it.
part of game

// All that this person is owed right now, from today and from earlier days.
pub fn Game.owed_to(self, person: Person) -> Int {
  claim result == @balance(person)

  today = @trip.seats.first_where(seat => seat.ticket.person == person and seat.has_paid)
  today.map(seat => seat.owed()) else (@debts.get(person) else 0)
}

// What this person was owed this morning, and what today has added to that.
spec fn Game.balance(self, person: Person) -> Int {
  (@debts.get(person) else 0) + @trip.credit(person)
}

// Those who rode today are owed what the trip left them with. Everyone else's debt stands.
fn carried_over(take debts: Map<Person, Count>, trip: Trip) -> Map<Person, Count> {
  claim every seat in trip.seats { (result.get(seat.ticket.person) else 0) == seat.owed() }
  claim every person: Person {
    (any seat in trip.seats { seat.ticket.person == person })
      or (result.get(person) else 0) == ((old debts).get(person) else 0)
  }

  for at, seat in trip.seats {
    invariant every done in trip.seats[..at] { debts.get(done.ticket.person) == done.owed() }
    invariant every person: Person {
      (any done in trip.seats[..at] { done.ticket.person == person })
        or debts.get(person) == (old debts).get(person)
    }

    debts[seat.ticket.person] = seat.owed()
  }

  debts.retain((_, amount) => amount > 0)
  debts
}
