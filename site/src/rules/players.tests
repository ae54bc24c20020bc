// Conductors who play by themselves, for tests that need a whole fortnight.
import ./chronicle { Story }
import ./favors { Favor, Request }
import ./game { Game, Move }
import ./joining { Payment }
import ./progress
import ./ties
import ./trip { Seat }

// Takes fares, joins the most promising group, pays whoever is about to leave, and drives on.
pub fn matchmaker(game: Game) -> Move {
  if game.trip.is_over() { return :close_day }
  aboard = game.trip.aboard()
  unpaid = aboard.filter(seat => not seat.has_paid).map(seat => seat.ticket.person)
  if not unpaid.is_empty() { return :collect(unpaid) }

  hand = game.trip.till.hand
  leaving = aboard.filter(seat => is_leaving_owed(game, seat))
  for group in subsets(leaving).sorted_by(group => -promise(game, group)) {
    if promise(game, group) > 0 and joining.plan_for(group, hand) is some(plan) {
      return :join(plan)
    }
  }

  for seat in leaving {
    notes = hand.ways_to_make(seat.owed()).first() else continue
    return :give(Payment { person: seat.ticket.person, notes })
  }

  if leaving.size >= 2 and joining.plan_for(leaving, hand) is some(plan) { return :join(plan) }
  :drive
}

fn subsets(seats: [Seat]) -> List<List<Seat>> {
  var found: List<List<Seat>> = [[]]
  for seat in seats { found += found.map(subset => subset + [seat]) }
  found
}

fn promise(game: Game, seats: [Seat]) -> Int {
  group = seats.map(seat => seat.ticket.person)
  ties.pairs_among(group).sum(couple => {
    stage = progress.stage_of(game.heard(), couple)
    if stage.is_lasting { return 0 }
    if couple.chemistry_in(group) == :clash and stage is :strangers | :quarrel | :feud { return -3 }
    if couple.prospect() != :nothing { return 10 }
    if couple.first.need == :company or couple.second.need == :company { 1 } else { 0 }
  })
}

// Plays as the matchmaker does, but first calls in every favor that's to be had.
pub fn collector(game: Game) -> Move {
  for seat in game.trip.aboard() {
    person = seat.ticket.person
    if game.objection_of(person) is not none { continue }
    request: Request = match favors.kind_for(person.need) {
      :break_note if game.trip.till.hand.thousands > 0 => :break_note(:thousand)
      :keep_change if seat.owed() > 0 => :keep_change
      :send_word => :send_word(:ekaette, :mama_ejima)
      else => continue
    }

    return :favor(Favor { person, request })
  }

  matchmaker(game)
}

// Never pays anyone alone, and joins whoever will fight.
pub fn troublemaker(game: Game) -> Move {
  if game.trip.is_over() or game.trip.aboard().any(seat => not seat.has_paid) {
    return matchmaker(game)
  }

  for group in subsets(game.trip.aboard().filter(seat => is_leaving_owed(game, seat))) {
    if promise(game, group) < 0 and joining.plan_for(group, game.trip.till.hand) is some(plan) {
      return :join(plan)
    }
  }

  :drive
}

// Pays whoever can be paid, and never joins anyone.
pub fn cashier(game: Game) -> Move {
  if game.trip.is_over() or game.trip.aboard().any(seat => not seat.has_paid) {
    return matchmaker(game)
  }

  for seat in game.trip.aboard().filter(it => is_leaving_owed(game, it)) {
    notes = game.trip.till.hand.ways_to_make(seat.owed()).first() else continue
    return :give(Payment { person: seat.ticket.person, notes })
  }

  :drive
}

fn is_leaving_owed(game: Game, seat: Seat) -> Bool {
  seat.owed() > 0 and seat.ticket.to == game.trip.stop.next()
}

// Lists a player's moves up to the point where `is_far_enough` says to stop.
pub fn moves_until(
  seed: Int,
  is_far_enough: fn(Game) -> Bool,
  player: fn(Game) -> Move = matchmaker,
) -> List<Move> {
  var game = Game(seed), moves = List<Move>()
  while not is_far_enough(game) {
    move = player(game)
    game.play(move) catch _ { panic("the player's move was refused") }
    moves.push(move)
  }

  moves
}

// Every story, told or not. The page's tests may see these, and the page may not.
pub fn all_stories(game: Game) -> List<Story> { game.chronicle.stories }
