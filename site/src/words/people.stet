// What the page says about the regulars.
import ../rules/cast { Need, Person, Temper, Trade }

pub table worker_in(trade: Trade) -> Str {
  :accounts => "bookkeeper"
  :sewing   => "tailor"
  :driving  => "driver"
  :cooking  => "cook"
}

pub fn wish(need: Need) -> Text {
  match need {
    :work(trade) => "Wants work as a {worker_in(trade)}"
    :worker(trade) => "Needs a {worker_in(trade)}"
    :husband => "Hopes for a husband"
    :wife => "Hopes for a wife"
    :company => "Needs a friend"
  }
}

pub fn wish_granted(need: Need, by: Person) -> Text {
  match need {
    :work(_) => "Works for {by.label}"
    :worker(_) => "Has hired {by.label}"
    :husband | :wife => "Engaged to {by.label}"
    :company => "Friends with {by.label}"
  }
}

pub table nature(temper: Temper) -> Str {
  :gentle => "Gets on with everyone, and keeps the peace between others."
  :chatty => "Draws out the shy and amuses the fiery, but annoys the proud."
  :shy    => "Slow to warm to the shy and the proud, and clashes with the fiery."
  :proud  => "Clashes with the proud, the fiery and the chatty. Hates to wait or share."
  :fiery  => "Clashes with the fiery, the proud and the shy. Hates to wait or share."
}

pub table wait_for_change(temper: Temper) -> Str {
  :proud or :fiery => "Waits no stops for their change, and complains at the first."
  :chatty          => "Waits one stop for their change, and complains at the second."
  :gentle or :shy  => "Waits two stops for their change, so never complains while aboard."
}

// Joins names as in "Femi, Zainab and Musa". Someone who's listed again is given a count.
pub fn names(people: [Person]) -> Text {
  var counts = Map<Person, Int>()
  for person in people { counts.get_or_insert(person, 0) += 1 }
  labels = counts.map((person, count) => if count > 1 {
    "{person.label} (×{count})"
  } else {
    person.label
  })

  if labels.size < 2 { return labels.join("") }
  "{labels[..labels.size - 1].join(", ")} and {labels[labels.size - 1]}"
}

expect names([:femi]) == "Femi"
expect names([:femi, :musa, :femi]) == "Femi (×2) and Musa"
expect names([:femi, :zainab, :musa]) == "Femi, Zainab and Musa"

pub fn signed(points: Int) -> Text {
  if points > 0 { "+{points}" } else if points < 0 { "−{-points}" } else { "0" }
}
