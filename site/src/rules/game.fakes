// Steps and scenes that the rules' tests share, which they import from ./game. No build includes
// this file. It belongs to game.stet because setting a scene writes a Game's private fields.
import ./money { Wad }
import ./trip { Ticket }

pub fn take_the_fares(edit game: Game) {
  unpaid = game.trip.aboard().filter(seat => not seat.has_paid)
  game.play(:collect(unpaid.map(seat => seat.ticket.person)))
}

// Takes every fare and drives on to CMS, without giving any change.
pub fn finish_the_trip(edit game: Game) {
  while not game.trip.is_over() {
    take_the_fares(edit game)
    game.play(:drive)
  }
}

// The same, and then closes the day.
pub fn pocket_the_day(edit game: Game) {
  finish_the_trip(edit game)
  game.play(:close_day)
}

// Sets the scene of a morning on which just these passengers ride.
pub fn board(edit game: Game, tickets: [Ticket], float: Wad = Wad {}, day: Day = :market) {
  game.day = day
  game.trip = Trip(float, tickets)
  for ticket in tickets { game.debts[ticket.person] = ticket.old_debt }
}

// Sets a scene in which this group has shared a note, and `teller` has told of it.
pub fn send_off(edit game: Game, group: [Person], times: Int = 1, teller: Person? = none) {
  for _ in 0..times { game.chronicle.send_off(:first_day, :cms, :thousand, group) }
  if teller is some(person) { tell_news(edit game, person) }
}

// Has this person tell their news, without riding or paying a fare.
pub fn tell_news(edit game: Game, person: Person) { _ = game.chronicle.hear_from(person) }
