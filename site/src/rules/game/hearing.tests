import ../players

test "a story stays secret until one of the two pays a fare again" (seed: Int) {
  var game = model_first_day(seed)
  expect game.chronicle.stories.map(story => story.after) == [:on_trial, :smitten]
  expect game.heard().is_empty()

  game.play(:close_day)
  while not game.trip.is_over() {
    take_the_fares(edit game)
    paid = game.trip.seats.filter(seat => seat.has_paid).map(seat => seat.ticket.person)
    expect game.heard()
      == game.chronicle.stories.filter(story => paid.any(person => story.couple.has(person)))
    game.play(:drive)
  }

  expect game.heard().size == 2
}

test "by the last Sunday, every story has been told by someone who was in it" {
  finished = replay(1, players.moves_until(1, it => it.is_over))
  expect finished.chronicle.stories.size > 20
  expect finished.chronicle.stories.all(
    story => story.teller is some(teller) and story.couple.has(teller)
  )
}
