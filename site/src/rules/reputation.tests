import ./trip { Ticket }

// Someone rides from Ojota to CMS without their change. This lists what they say at each stop.
fn complaints_of(person: Person) -> List<List<Deed>> {
  ticket = Ticket { person, from: :ojota, to: :cms, fare: 500, offer: Wad.single(:thousand) }
  var ride = Trip(Wad {}, [ticket]), heard = List<List<Deed>>()
  ride.collect(person)
  while not ride.is_over() {
    heard.push(remarks_on_driving(:market, ride).map(remark => remark.deed))
    ride.drive()
  }

  heard
}

test "the proud and the fiery complain at once, the chatty after a stop, and the rest never" {
  person = each(Person.all)
  expected: List<List<Deed>> = match person.temper {
    :proud | :fiery => [[:kept_waiting], [:kept_waiting], [:left_unpaid]]
    :chatty => [[], [:kept_waiting], [:left_unpaid]]
    :gentle | :shy => [[], [], [:left_unpaid]]
  }

  expect complaints_of(person) == expected
}

expect [-20, 9, 10, 29, 80].map(name => spared_notes(name).hundreds) == [0, 0, 1, 2, 3]

expect Stage.all.filter_map(stage => deed_behind(stage).map(deed => (stage, deed.points)))
  == [(:friends, 3), (:hired, 3), (:engaged, 3), (:quarrel, -1), (:feud, -3)]
