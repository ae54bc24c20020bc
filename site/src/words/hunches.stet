// What the conductor can guess about two people before joining them, or having word sent to them.
import ../rules/cast { Person }
import ../rules/forecast
import ../rules/game { Game }
import ../rules/meeting { Prospect, Stage }
import ../rules/progress
import ../rules/ties { Pair }
import ./people

pub data Hunch { text: Text, is_trouble: Bool = false }

// One hunch for each two who are picked. Warnings come first, since a phone shows only three lines.
pub fn on_the_bus(group: [Person], game: Game) -> List<Hunch> {
  claim every later in 1..result.size {
    result[later - 1].is_trouble or not result[later].is_trouble
  }

  // The prospect goes by the ties. That gives nothing away, since only those who have paid can be
  // picked, and they've told all their news.
  heard = game.heard()
  ties.pairs_among(group)
    .map(couple => hunch(couple, progress.stage_of(heard, couple), game.prospect(couple), group))
    .sorted_by(it => not it.is_trouble)
}

fn hunch(couple: Pair, stage: Stage, prospect: Prospect, group: [Person]) -> Hunch {
  both = "{couple.first.label} and {couple.second.label}"
  chemistry = couple.chemistry_in(group)
  if not stage.is_open_to_clash() {
    return Hunch { text: "{both} have met before: {stage.label.lower_ascii()}." }
  }

  if chemistry == :calmed and ties.peacemaker(group) is some(keeper) {
    return Hunch { text: "{keeper.label} will keep the peace between {both}." }
  }

  if stage == :quarrel and prospect != :nothing {
    return Hunch { text: "{both} have quarreled, but they need each other." }
  }

  match chemistry {
    :clash if stage != :strangers => Hunch { text: "{both} are still at odds.", is_trouble: true }
    :clash => Hunch { text: "{both} will clash.", is_trouble: true }
    :awkward => Hunch { text: "{both} will be slow to talk." }
    else => Hunch { text: "{both} should get on." }
  }
}

// The lines that show in the Send word dialog, once these two have been chosen.
pub fn for_send_word(one: Person, other: Person, game: Game) -> List<Text> {
  if one == other { return [] }
  couple = ties.pair(one, other)
  likely = forecast.about(couple, game) else return [
    "Last heard: {progress.stage_of(game.heard(), couple).label}",
    "They've shared a note since, so wait for their news",
  ]

  outcome = if likely.before.is_lasting { "nothing new" } else { likely.after.label }
  company = if likely.has_gentle_company { ", with someone gentle along" } else { "" }
  var lines: List<Text> = ["Now: {likely.before.label}", "Should bring: {outcome}{company}"]
  if not likely.spoken_for.is_empty() {
    verb = if likely.spoken_for.size == 1 { "is" } else { "are" }
    lines.push("{people.names(likely.spoken_for)} {verb} spoken for")
  }

  if not likely.granted.is_empty() {
    lines.push("Would grant a wish for {people.names(likely.granted)}")
  }

  lines
}

test "a hunch smells trouble just when the meeting will end in it" (
  couple: Pair,
  stage: Stage,
  prospect: Prospect,
  others: List<Person>,
) {
  group = others + [couple.first, couple.second]
  chemistry = couple.chemistry_in(group)
  expect hunch(couple, stage, prospect, group).is_trouble
    == (meeting.next_stage(stage, chemistry, prospect).tone == :trouble)
}
