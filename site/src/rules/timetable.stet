// Decides who rides on each day, where to, and with what money. Luck comes in here and nowhere
// else, and the same seed always gives the same luck.
import random { Rng }
import ./cast { Person, times }
import ./days { Day }
import ./money { Count, Note, Wad }
import ./route { Stop }
import ./ties { Pair, Ties }
import ./trip { Ticket, seats_of }

// How many promising pairs are sent to the same stop each day, on top of any that chance sends.
const leads_a_day = 2

// What the days so far have left behind. `with_news` are those who have a story to tell, and
// `sent_for` the two to whom word went out yesterday.
pub data Past {
  ties: Ties,
  debts: Map<Person, Count> = Map(),
  with_news: List<Person> = [],
  sent_for: Pair? = none,
}

// There's one passenger for each of these boarding stops.
table boarding_stops(to: Stop) -> List<Stop> {
  :maryland => [:ojota, :ojota, :ojota]
  :yaba     => [:ojota, :ojota, :maryland, :maryland]
  else      => [:ojota, :ojota, :maryland, :yaba]
}

// The first day is always the same. It has someone to pay, someone to delay and a pair to join.
pub fn first_day() -> List<Ticket> {
  claim every person: Person { seats_of(result, person) <= 1 }
  claim every ticket in result { ticket.old_debt == 0 }

  [
    plain_ticket(:pa_coker, :ojota, :maryland, Wad.single(:five_hundred)),
    plain_ticket(:sergeant, :ojota, :maryland, Wad { hundreds: 2 }),
    plain_ticket(:blessing, :ojota, :yaba, Wad.single(:thousand)),
    plain_ticket(:alhaja, :maryland, :yaba, Wad.single(:five_hundred)),
    plain_ticket(:musa, :maryland, :yaba, Wad.single(:two_hundred)),
    plain_ticket(:femi, :ojota, :cms, Wad.single(:thousand)),
    plain_ticket(:zainab, :ojota, :cms, Wad.single(:thousand)),
    plain_ticket(:chief, :maryland, :cms, Wad.single(:five_hundred)),
    plain_ticket(:ngozi, :yaba, :cms, Wad.single(:five_hundred)),
  ]
}

fn plain_ticket(person: Person, from: Stop, to: Stop, offer: Wad) -> Ticket {
  Ticket { person, from, to, fare: route.fare(from, to), offer }
}

pub fn later_day(seed: Int, day: Day, past: Past) -> List<Ticket> {
  claim every person: Person { seats_of(result, person) <= 1 }
  claim every ticket in result { ticket.old_debt == (past.debts.get(ticket.person) else 0) }
  claim result.size == 11
  claim if past.sent_for is some(couple) { brings_together(result, couple) }

  var rng = random.stream(seed, Int(day))
  parties = choose_parties(past, edit rng)
  invited = parties.flat_map(party => party)
  var others = standby(past, invited, edit rng), tickets = List<Ticket>()

  for i, to in route.destinations {
    invariant every it in tickets { it.old_debt == (past.debts.get(it.person) else 0) }
    invariant tickets.size == [0, 3, 7, 11][i]
    invariant every done in 0..i {
      every it in parties[done] { is_due_change(tickets, it, route.destinations[done]) }
    }

    // Each person is in one place at most: in a seat, on standby or in a party for a later stop.
    invariant every it: Person {
      seats_of(tickets, it) + times(others, it) + invitations(parties[i..], it) <= 1
    }

    stops = boarding_stops(to)
    var riders = copy parties[i]
    while riders.size < stops.size {
      invariant every it in parties[i] { riders.has(it) }
      invariant every it: Person {
        seats_of(tickets, it)
            + times(riders, it)
            + times(others, it)
            + invitations(parties[i + 1..], it)
          <= 1
      }

      riders.push(others.remove(0))
    }

    rng.shuffle(edit riders)
    for seat, person in riders {
      invariant seat <= stops.size and tickets.size == [0, 3, 7, 11][i] + seat
      invariant every it in riders[..seat] { is_due_change(tickets, it, to) }
      invariant every done in 0..i {
        every it in parties[done] { is_due_change(tickets, it, route.destinations[done]) }
      }

      invariant every it: Person {
        seats_of(tickets, it)
            + times(riders[seat..], it)
            + times(others, it)
            + invitations(parties[i + 1..], it)
          <= 1
      }

      from = stops[seat]
      fare = route.fare(from, to) + day.surcharge
      old_debt = past.debts.get(person) else 0
      tickets.push(Ticket { person, from, to, fare, offer: large_note(fare, edit rng), old_debt })
    }
  }

  prove every it: Person { seats_of(tickets, it) <= 1 }

  // Someone who's owed nothing can't be joined, so those who were invited keep their large notes.
  bystanders = tickets.map(ticket => ticket.person).filter(person => not invited.has(person))
  exact = rng.sample(bystanders, day.exact)
  prove every it in exact { not invited.has(it) }
  prove every party in parties {
    every it in party { invited.has(it) }
  }

  issued = tickets.map(ticket => if exact.has(ticket.person) {
    Ticket { ..ticket, offer: exact_fare(ticket.fare) }
  } else {
    ticket
  })

  prove every it in invited {
    every stop: Stop {
      if is_due_change(tickets, it, stop) { is_due_change(issued, it, stop) }
    }
  }

  prove every i, party in parties {
    every it in party { is_due_change(issued, it, route.destinations[i]) }
  }

  issued
}

// Says that these two ride to one stop, and that neither has the exact fare.
pub spec fn brings_together(tickets: [Ticket], couple: Pair) -> Bool {
  any stop: Stop {
    is_due_change(tickets, couple.first, stop) and is_due_change(tickets, couple.second, stop)
  }
}

spec fn is_due_change(tickets: [Ticket], person: Person, stop: Stop) -> Bool {
  any ticket in tickets {
    ticket.person == person and ticket.to == stop and ticket.offer.value() > ticket.fare
  }
}

// Gives each destination a party of people who have business with each other. Some are empty.
fn choose_parties(past: Past, edit rng: Rng) -> List<List<Person>> {
  claim every person: Person { invitations(result, person) <= 1 }
  claim result.size == route.destinations.size
  claim if past.sent_for is some(couple) {
    any party in result { couple.is_among(party) }
  }

  var leads = ties.pairs_among(Person.all).filter(couple => is_promising(past.ties, couple))
  rng.shuffle(edit leads)

  // Those who were sent for go first, so that luck can't take them or their gentle company.
  var parties = List<List<Person>>()
  if past.sent_for is some(couple) { parties.push(party_for(couple, past.ties, [], edit rng)) }
  most_parties = parties.size + leads_a_day
  for couple in leads {
    invariant every person: Person { invitations(parties, person) <= 1 }

    busy = parties.flat_map(party => party)
    if parties.size == most_parties { break }
    if busy.any(person => couple.has(person)) { continue }
    prove every person: Person { times(busy, person) == invitations(parties, person) } by {
      everyone_invited(parties, person)
    }

    prove every person: Person { busy.has(person) or invitations(parties, person) == 0 }
    prove every person: Person { not (busy.has(person) and couple.has(person)) }
    parties.push(party_for(couple, past.ties, busy, edit rng))
  }

  prove every person: Person { invitations(parties, person) <= 1 }
  spec chosen = parties
  parties.grow_by(route.destinations.size - parties.size, [])

  // The parties that were just added are empty, so they invite nobody.
  prove parties == chosen + parties[chosen.size..]
  prove every party in parties[chosen.size..] { party.size == 0 }
  prove every person: Person { invitations(parties[chosen.size..], person) == 0 }
  prove every person: Person { invitations(parties, person) <= 1 }
  prove if past.sent_for is some(couple) { couple.is_among(parties[0]) }
  rng.shuffle(edit parties)
  parties
}

fn is_promising(known: Ties, couple: Pair) -> Bool {
  stage = known.stage(couple)
  is_lonely = known.is_lonely(couple.first) or known.is_lonely(couple.second)
  not stage.is_lasting
    and (known.prospect(couple) != :nothing or stage == :feud or (stage == :friendly and is_lonely))
}

// Two people who would fight are given someone gentle to ride with.
fn party_for(couple: Pair, known: Ties, busy: [Person], edit rng: Rng) -> List<Person> {
  claim every person: Person {
    times(result, person) <= (if busy.has(person) and not couple.has(person) { 0 } else { 1 })
  }

  var party: List<Person> = [couple.first, couple.second]
  if couple.would_fight(known.stage(couple)) {
    party.extend(rng.sample(Person.all.filter(it => it.temper == :gentle and not busy.has(it)), 1))
  }

  party
}

// Lists who may fill the other seats. Those who are owed money come first, then those with news.
fn standby(past: Past, invited: [Person], edit rng: Rng) -> List<Person> {
  claim every person: Person {
    times(result, person) <= (if invited.has(person) { 0 } else { 1 })
  }

  var people = Person.all.filter(person => not invited.has(person))
  prove every person: Person { times(Person.all, person) == 1 }
  prove every person: Person {
    times(people, person) <= (if invited.has(person) { 0 } else { 1 })
  }

  rng.shuffle(edit people)
  people.sorted_by(person => (not past.debts.has(person), not past.with_news.has(person)))
}

fn large_note(fare: Int, edit rng: Rng) -> Wad {
  Wad.single(
    if fare < Note.five_hundred.value and rng.chance(0.55) { :five_hundred } else { :thousand }
  )
}

fn exact_fare(fare: Count) -> Wad { Wad { two_hundreds: fare / 200, hundreds: fare % 200 / 100 } }

// How many places in these parties this person has.
spec fn invitations(parties: [List<Person>], person: Person) -> Int {
  parties.sum(party => times(party, person))
}

proof fn everyone_invited(parties: [List<Person>], person: Person) {
  claim times(parties.flat_map(party => party), person) == invitations(parties, person)

  if parties.size > 0 { everyone_invited(parties[..parties.size - 1], person) }
}
