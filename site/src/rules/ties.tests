// Joins each group in turn, and lists where the pair stands after each.
fn story(a: Person, b: Person, groups: [List<Person>]) -> List<Stage> {
  var ties = Ties(), stages = List<Stage>()
  for group in groups {
    for couple in pairs_among(group) { ties.meet(couple, group) }
    stages.push(ties.stage(pair(a, b)))
  }

  stages
}

fn alone(a: Person, b: Person, times: Size) -> List<Stage> {
  story(a, b, List.filled(times, [a, b]))
}

expect pairs_among([:ngozi, :tunde, :chief])
  == [pair(:tunde, :chief), pair(:tunde, :ngozi), pair(:chief, :ngozi)]

test "people who get on follow their needs" {
  expect alone(:blessing, :alhaja, 3) == [:on_trial, :hired, :hired]
  expect alone(:femi, :zainab, 4) == [:smitten, :courting, :engaged, :engaged]
  expect alone(:pa_coker, :terna, 2) == [:friendly, :friends]
}

test "the wrong trade leads to friendship, and not to a job" {
  expect alone(:musa, :chief, 2) == [:friendly, :friends]
}

test "quiet people need one more meeting" {
  expect alone(:tunde, :chief, 3) == [:nodding, :on_trial, :hired]
}

test "a clash becomes a feud, unless the two need each other" {
  expect alone(:chief, :alhaja, 3) == [:quarrel, :feud, :feud]
  expect alone(:ekaette, :mama_ejima, 4) == [:quarrel, :truce, :on_trial, :hired]
  expect alone(:ngozi, :femi, 3) == [:quarrel, :truce, :smitten]
}

test "a gentle third person prevents a quarrel, and ends a feud" {
  expect story(:ekaette, :mama_ejima, [[:ekaette, :mama_ejima, :musa]]) == [:on_trial]
  two: List<Person> = [:chief, :alhaja]
  expect story(:chief, :alhaja, [two, two, two + [:femi], two + [:sister_joy], two])
    == [:quarrel, :feud, :feud, :truce, :friendly]
}

test "someone who starts courting lets their other admirer down" {
  expect story(:ibrahim, :zainab, [
    [:ibrahim, :zainab],
    [:ibrahim, :zainab],
    [:femi, :zainab],
    [:femi, :zainab],
    [:ibrahim, :zainab],
  ]) == [:nodding, :smitten, :smitten, :smitten, :friends]
}
