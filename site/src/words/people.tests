// These read the help's own sentences, so that neither they nor the rules can change alone.
import ../rules/meeting

// Whether the help on `temper` has one of these phrases, and names `other` in what follows it.
fn says(temper: Temper, phrases: [Str], other: Temper) -> Bool {
  phrases.any(phrase => {
    rest = nature(temper).lower_ascii().cut_text(phrase).1 else return false
    rest.cut('.').0.cut_text(", and").0.contains("the {other.name}")
  })
}

test "two temperaments clash just when the help on each of them says so" {
  (a, b) = (each(Temper.all), each(Temper.all))
  expect says(a, ["clashes with", "annoys"], b) == (meeting.chemistry(a, b) == :clash)
}

test "two temperaments are awkward just when the help on one of them says so" {
  (a, b) = (each(Temper.all), each(Temper.all))
  expect (says(a, ["slow to warm to"], b) or says(b, ["slow to warm to"], a))
    == (meeting.chemistry(a, b) == :awkward)
}

test "the help says who hates to wait or share" {
  temper = each(Temper.all)
  hates_both = nature(temper).contains("Hates to wait or share")
  expect (temper.patience == 0) == hates_both and temper.minds_sharing == hates_both
}

test "the help says how many stops each temperament waits" {
  temper = each(Temper.all)
  stops = ["no stops", "one stop", "two stops"][temper.patience]
  expect wait_for_change(temper).starts_with("Waits {stops} ")
}
