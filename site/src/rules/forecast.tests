import ./game { send_off, tell_news }

fn Game.foresee(self, a: Person, b: Person) -> Forecast { if_sent_for(ties.pair(a, b), @heard()) }

test "a meeting that's untold isn't given away, until one of the two tells of it" {
  var played = Game(1)
  send_off(edit played, [:tunde, :chief], times: 2, teller: :tunde)
  on_trial = played.foresee(:tunde, :chief)
  expect (on_trial.before, on_trial.granted) == (:on_trial, [:tunde, :chief])

  send_off(edit played, [:tunde, :chief])
  expect played.foresee(:tunde, :chief) == on_trial
  tell_news(edit played, :chief)
  hired = played.foresee(:tunde, :chief)
  expect hired.before == :hired and hired.granted.is_empty()
}

test "nobody is spoken for until the courting has been heard of" {
  var played = Game(1)
  send_off(edit played, [:femi, :zainab], teller: :femi)
  smitten = played.foresee(:femi, :zainab)
  send_off(edit played, [:zainab, :ibrahim], times: 3)
  expect played.foresee(:femi, :zainab) == smitten and smitten.after == :courting

  tell_news(edit played, :ibrahim)
  expect played.foresee(:femi, :zainab).spoken_for == [:zainab]
}
