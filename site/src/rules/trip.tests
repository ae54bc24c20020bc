fn ticket(person: Person, from: Stop, to: Stop, fare: Count, note: Note) -> Ticket {
  Ticket { person, from, to, fare, offer: Wad.single(note) }
}

// Tunde and Femi are owed ₦300 and ₦700 to Yaba, and Musa ₦200 to Maryland. Ngozi boards later.
fn sample_trip() -> Trip {
  var trip = Trip(Wad { hundreds: 1, two_hundreds: 1 }, [
    ticket(:tunde, :ojota, :yaba, 200, :five_hundred),
    ticket(:femi, :ojota, :yaba, 300, :thousand),
    ticket(:musa, :ojota, :maryland, 300, :five_hundred),
    ticket(:ngozi, :maryland, :yaba, 300, :five_hundred),
  ])
  for person in [Person.tunde, :femi, :musa] { trip.collect(person) }
  trip
}

fn debts(trip: Trip) -> List<Int> { trip.seats.map(seat => seat.owed()) }

test "a fare is taken once, and only from someone on the bus" {
  var trip = sample_trip()
  expect trip.till.hand == Wad { hundreds: 1, two_hundreds: 1, five_hundreds: 2, thousands: 1 }
  expect debts(trip) == [300, 700, 200, 0]
  expect trip.collect(:tunde) fails Refusal.fare_already_paid
  expect trip.collect(:ngozi) fails Refusal.not_aboard
}

test "change can be paid in parts, but never overpaid" {
  var trip = sample_trip()
  trip.give(:femi, Wad.single(:two_hundred))
  expect debts(trip) == [300, 500, 200, 0]
  expect trip.give(:tunde, Wad.single(:five_hundred)) fails Refusal.too_much
  expect trip.give(:musa, Wad.single(:two_hundred)) fails Refusal.notes_not_in_hand
  trip.give(:femi, Wad.single(:five_hundred))
  expect trip.give(:femi, Wad.single(:hundred)) fails Refusal.nothing_owed
}

test "one note settles a group whose change adds up to it" {
  var trip = sample_trip()
  trip.join([:tunde, :femi], :thousand)
  expect debts(trip) == [0, 0, 200, 0]
  expect trip.group(0).map(seat => seat.shared_amount()) == [300, 700]
  expect trip.till.hand == Wad { hundreds: 1, two_hundreds: 1, five_hundreds: 2 }
  expect trip.join([:tunde, :femi], :thousand) fails Refusal.nothing_owed
}

test "a join needs two people, one stop and the exact sum" {
  var trip = sample_trip()
  expect trip.join([:tunde, :musa], :five_hundred) fails Refusal.different_stops
  expect trip.join([:tunde, :femi], :five_hundred) fails Refusal.wrong_sum
  expect trip.join([:musa, :musa], :two_hundred) fails Refusal.too_few
  expect trip.join([:tunde, :ngozi], :five_hundred) fails Refusal.not_aboard
}

test "a join is refused if it names someone who isn't riding today" {
  var trip = sample_trip()
  expect trip.join([:tunde, :femi, :zainab], :thousand) fails Refusal.not_aboard
}

test "someone who is kept waiting can be joined to a later passenger" {
  var trip = sample_trip()
  trip.drive()
  expect trip.drive() fails Refusal.fares_uncollected
  trip.collect(:ngozi)
  trip.join([:tunde, :ngozi], :five_hundred)
  expect trip.give(:musa, Wad.single(:two_hundred)) fails Refusal.not_aboard
  trip.drive()
  trip.drive()
  expect debts(trip) == [0, 700, 200, 0]
  expect trip.drive() fails Refusal.end_of_the_line
}
