test "two groups who get off at one stop each go with their own note" {
  var game = Game(1)
  for _ in 0..2 {
    take_the_fares(edit game)
    game.play(:drive)
  }

  take_the_fares(edit game)
  game.pay(:ngozi, Wad { hundreds: 1 })
  game.join([:chief, :ngozi], :two_hundred)
  game.join([:femi, :zainab], :thousand)
  expect game.chronicle.stories.is_empty()

  game.play(:drive)
  expect game.chronicle.stories.map(it => (it.couple, it.group, it.note, it.stop, it.after)) == [
    (ties.pair(:chief, :ngozi), [:chief, :ngozi], :two_hundred, :cms, :quarrel),
    (ties.pair(:femi, :zainab), [:femi, :zainab], :thousand, :cms, :smitten),
  ]
}
