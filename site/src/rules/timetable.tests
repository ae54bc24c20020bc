fn fresh_day(seed: Int, day: Day) -> List<Ticket> { later_day(seed, day, Past { ties: Ties() }) }

test "a day has eleven different passengers, and the promised number pay exactly" (
  seed: Int,
  day: Day,
) {
  tickets = fresh_day(seed, day)
  expect tickets.size == 11 and Set.of(tickets.map(ticket => ticket.person)).size == 11
  expect tickets.count(ticket => ticket.change() == 0) == day.exact
}

test "the seed decides the day" {
  expect fresh_day(1, :market) == fresh_day(1, :market)
  expect fresh_day(1, :market) != fresh_day(2, :market)
}

test "rain adds ₦100 to the fare" (seed: Int) {
  to_cms = fresh_day(seed, :downpour).filter(ticket => ticket.to == :cms)
  expect to_cms.map(ticket => ticket.fare) == [600, 600, 500, 400]
}

test "those who are owed money or have news come back" (seed: Int) {
  var past = Past { ties: Ties(), with_news: [:terna, :sergeant] }
  past.debts[:sister_joy] = 700
  tickets = later_day(seed, :market, past)
  expect tickets.filter(it => it.old_debt > 0).map(it => (it.person, it.old_debt))
    == [(:sister_joy, 700)]
  expect tickets.count(ticket => ticket.person is :terna | :sergeant) == 2
}

test "two pairs who need each other are going to the same stop with change due" (seed: Int) {
  owed = fresh_day(seed, :market).filter(ticket => ticket.change() > 0)
  stops_with_a_match = route.destinations.count(stop => {
    people = owed.filter(ticket => ticket.to == stop).map(ticket => ticket.person)
    ties.pairs_among(people).any(couple => couple.prospect() != :nothing)
  })

  expect stops_with_a_match >= 2
}

fn day_after_word(seed: Int, day: Day, couple: Pair) -> List<Ticket> {
  later_day(seed, day, Past { ties: Ties(), sent_for: couple })
}

test "two who are sent for come as well as luck's pairs, with gentle company if they'd fight" (
  seed: Int,
  day: Day,
  couple: Pair,
) {
  tickets = day_after_word(seed, day, couple)
  expect tickets.size == 11 and Set.of(tickets.map(ticket => ticket.person)).size == 11
  owed = tickets.filter(ticket => ticket.change() > 0)
  expect min(day.exact, 2) <= 11 - owed.size <= day.exact

  var stops_with_word = 0
  for stop in route.destinations {
    people = owed.filter(ticket => ticket.to == stop).map(ticket => ticket.person)
    if people.has(couple.first) and people.has(couple.second) {
      expect couple.chemistry_in(people) != :clash
      stops_with_word += 1
    } else {
      expect ties.pairs_among(people).any(lead => lead.prospect() != :nothing)
    }
  }

  expect stops_with_word == 1
}

test "with three parties of three, fewer than promised pay exactly" {
  days = List.filled_by(60, seed => day_after_word(seed, :market, ties.pair(:chief, :alhaja)))
  expect Set.of(days.map(it => it.count(ticket => ticket.change() == 0))) == Set.of([2, 3])
}
