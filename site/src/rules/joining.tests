import ./money { Count }
import ./trip { Ticket }

type Few = Int where 0 <= it <= 3
type Hundreds = Int where 1 <= it <= 8

type Debt = Int where 1 <= it <= 30

// Everyone has paid with ₦1,000, and is going to CMS. What's over ₦800 is owed from earlier days.
fn trip_owing(amounts: [Int], float: Wad) -> Trip {
  tickets = List.filled_by(amounts.size, i => Ticket {
    person: Person.all[i],
    from: :ojota,
    to: :cms,
    fare: 1000 - min(amounts[i], 800),
    offer: Wad.single(:thousand),
    old_debt: max(amounts[i] - 800, 0),
  })

  var trip = Trip(float, tickets)
  for ticket in tickets { trip.collect(ticket.person) }
  trip
}

fn plan_owing(amounts: [Int], float: Wad) -> Plan? {
  trip = trip_owing(amounts, float)
  plan_for(trip.seats, trip.till.hand)
}

test "change that adds up to a note needs no top-up" {
  expect plan_owing([300, 700], Wad { hundreds: 5 })
    == Plan { people: [:tunde, :chief], top_ups: [], note: :thousand }
}

test "the odd part goes to whoever is owed most" {
  expect plan_owing([500, 600], Wad { hundreds: 1 })?.top_ups
    == [Payment { person: :chief, notes: Wad { hundreds: 1 } }]
}

test "the note that's shared can't also be a top-up" {
  expect plan_owing([800, 100], Wad { five_hundreds: 1 }) is none
  expect plan_owing([100, 300], Wad { two_hundreds: 1 }) is none
}

test "the largest note needn't go to whoever is owed most" {
  trip = trip_owing([100, 200, 600, 700], Wad {})
  expect plan_for(trip.seats, Wad { two_hundreds: 3, five_hundreds: 2 })?.top_ups == [
    Payment { person: :pa_coker, notes: Wad { two_hundreds: 3 } },
    Payment { person: :ngozi, notes: Wad { five_hundreds: 1 } },
  ]
}

// This tries every way of paying off part of each person's change.
fn can_join(amounts: [Int], hand: Wad, left_over: Int) -> Bool {
  amount = amounts.first()
    else return Note.all.any(note => note.value == left_over and hand.count(note) > 0)
  for paid in 0..amount by 100 {
    for way in hand.ways_to_make(paid) {
      if can_join(amounts[1..], hand.minus(way), left_over + amount - paid) { return true }
    }
  }

  false
}

fn expect_a_plan_if_any(amounts: [Int], float: Wad) {
  trip = trip_owing(amounts, float)
  found = plan_for(trip.seats, trip.till.hand)
  expect (found is not none) == can_join(amounts, trip.till.hand, 0)
  plan = found else return
  expect plan.applied_to(trip).group(0).size == amounts.size
}

test "a plan is found whenever there's one, and the trip accepts it" (
  owed: (Hundreds, Hundreds, Hundreds?, Hundreds?),
  small: (Few, Few, Few),
) {
  amounts = [some(owed.0), some(owed.1), owed.2, owed.3].filter_map(it => it.map(n => n * 100))
  expect_a_plan_if_any(amounts, Wad {
    hundreds: small.0,
    two_hundreds: small.1,
    five_hundreds: small.2,
  })
}

test "that holds for debts of several notes too" (
  owed: (Debt, Debt, Debt?),
  float: (Few, Few, Few, Few),
) {
  set_time_limit(120s)
  amounts = [some(owed.0), some(owed.1), owed.2].filter_map(it => it.map(n => n * 100))
  expect_a_plan_if_any(amounts, Wad {
    hundreds: float.0,
    two_hundreds: float.1,
    five_hundreds: float.2,
    thousands: float.3,
  })
}
