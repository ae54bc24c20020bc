// What Ikorodu Road calls the conductor when the two weeks are up.
import ../rules/cast { Person }
import ../rules/progress { Tally }

pub table Verdict | title: Str                    | remark: Str {
  legend          | "The Legend of Ikorodu Road"  | "Every last one of them found what they were looking for. People let other buses pass, to wait for yours."
  menace          | "Minister of Wahala"          | "There are families who will not speak for a generation, and they all remember your face."
  debtor          | "The Central Bank"            | "Half of Lagos has money deposited with you, and none of them meant to."
  notorious       | "The One They Warn You About" | "Mothers point out your bus to their children. People would rather trek in the rain."
  matchmaker      | "The Matchmaker of Ojota"     | "You never did have change, but there's a plate of jollof waiting for you at several parties."
  neighbor        | "A Friend of the Route"       | "A few lives took a turn at your door. The rest got to work, more or less on time."
  conductor       | "Just the Conductor"          | "They got on, and they got off. Somewhere on your bus, two people nearly met."
}

pub const legendary_name = 30
const notorious_name = -50

pub fn verdict(tally: Tally) -> Verdict {
  claim (result == :legend) == (tally.wishes == 16 and tally.good_name >= 30)
  claim (result == :notorious) == (tally.good_name <= -50 and tally.feuds < 3 and tally.owed < 5000)

  // Nobody with so bad a name is praised, however many wishes they've granted.
  claim if tally.good_name <= -50 { result is :menace | :debtor | :notorious }

  if tally.wishes == Person.all.size and tally.good_name >= legendary_name { return :legend }
  if tally.feuds >= 3 { return :menace }
  if tally.owed >= 5000 { return :debtor }
  if tally.good_name <= notorious_name { return :notorious }
  if tally.wishes >= 10 { return :matchmaker }
  if tally.wishes >= 4 { :neighbor } else { :conductor }
}

test "the verdict goes by wishes, unless feuds, debts or a bad name overshadow them" {
  quiet = Tally {
    wishes: 0,
    jobs: 0,
    engagements: 0,
    friendships: 0,
    feuds: 0,
    owed: 0,
    good_name: 30,
  }

  expect [3, 4, 10, 16].map(wishes => verdict(Tally { ..quiet, wishes }))
    == [:conductor, :neighbor, :matchmaker, :legend]
  expect verdict(Tally { ..quiet, wishes: 12, feuds: 3 }) == :menace
  expect verdict(Tally { ..quiet, wishes: 12, owed: 5000 }) == :debtor
  expect verdict(Tally { ..quiet, owed: 5000, good_name: -50 }) == :debtor

  all_granted = Tally { ..quiet, wishes: 16 }
  expect [30, 29, -49, -50].map(good_name => verdict(Tally { ..all_granted, good_name }))
    == [:legend, :matchmaker, :matchmaker, :notorious]
  expect [30, -50].map(good_name => verdict(Tally { ..all_granted, feuds: 3, good_name }))
    == [:legend, :menace]
}
