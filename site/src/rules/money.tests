type Few = Int where 0 <= it <= 4
type Hundreds = Int where 0 <= it <= 30

expect naira(1200) == "₦1,200"
expect Wad { hundreds: 2, five_hundreds: 1 }.notes() == [:five_hundred, :hundred, :hundred]
expect Wad { hundreds: 1, two_hundreds: 2, five_hundreds: 3, thousands: 4 }.value() == 6000

test "change is found even where the largest note leads nowhere" {
  hand = Wad { two_hundreds: 3, five_hundreds: 1 }
  expect hand.ways_to_make(600) == [Wad { two_hundreds: 3 }]
  expect hand.ways_to_make(300).is_empty()
}

test "the first way spares the small notes" {
  hand = Wad { hundreds: 7, two_hundreds: 3, five_hundreds: 1 }
  expect hand.ways_to_make(700).first() == Wad { two_hundreds: 1, five_hundreds: 1 }
}

test "an amount can be made just when some of the notes add up to it" (
  counts: (Few, Few, Few, Few),
  hundreds: Hundreds,
) {
  hand = Wad {
    hundreds: counts.0,
    two_hundreds: counts.1,
    five_hundreds: counts.2,
    thousands: counts.3,
  }

  var totals = Set.of([0])
  for note in hand.notes() {
    for total in copy totals { totals.add(total + note.value) }
  }

  expect hand.ways_to_make(hundreds * 100).is_empty() == not totals.has(hundreds * 100)
}
