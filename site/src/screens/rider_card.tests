import sim { Sim }
import test_tabs { BrowserTab, css }
import ../playing { open_old_save, open_saved, open_with, pick, save_with, start_work }
import ../rules/cast { Person }
import ../rules/game
import ../rules/players

with test_tabs

// What a screen reader says of this passenger, after the button's name.
fn announced(tab: BrowserTab, person: Person) -> Text {
  tab.attribute("Pick {person.label}", "aria-description") else ""
}

test "a screen reader is told of a wish as it now stands, and of ties" {
  set_time_limit(60s)
  tab = open_old_save(127)
  expect tab.is_visible("Day 12 of 12")
  expect announced(tab, :zainab) == "Shy. Engaged to Femi"
  expect announced(tab, :sergeant) == "Fiery. Needs a friend. Friendly with Blessing"
}

test "a screen reader is told who sent for a passenger" {
  set_time_limit(60s)
  tab = open_saved(it => it.sender_for(:ekaette) == :pa_coker, player: players.collector)
  expect announced(tab, :ekaette).contains(". Sent for by Pa Coker")
}

// This reads every piece of text in the button, so one that's added later has to be announced too.
test "a screen reader is told just what each passenger's button shows, at any point of a game" (
  seed: Int,
) {
  set_time_limit(120s)
  moves = players.moves_until(seed, it => it.is_over, player: players.collector)
  made = moves[..Sim.below(moves.size)]
  trip = game.replay(seed, made).trip
  if trip.is_over() { return }

  tab = open_with(save_with(seed, made))
  for person in trip.seats.map(seat => seat.ticket.person) {
    shown = tab.texts(css("[data-person={person.name}] .who > :not(svg) :not(:has(*))"))
    expect shown[0] == person.label
    expect announced(tab, person) == shown[1..].join(". ").replace(" · ", " with ")
  }
}

fn open_at_maryland_with_no_change_given() -> BrowserTab {
  tab = start_work()
  tab.click("Take all fares")
  tab.click("Drive to Maryland")
  tab.click("Drive anyway")
  tab
}

test "someone who has got off, or has no change coming, says why they can't be picked" {
  tab = open_at_maryland_with_no_change_given()
  pick(tab, ["Pa Coker"])
  expect tab.is_visible("Pa Coker has already got off.")
  pick(tab, ["Sergeant Bassey"])
  expect tab.is_visible("Sergeant Bassey has no change left to collect.")
}

fn looking(tab: BrowserTab, mood: Str) -> List<Text> {
  tab.texts(css(".rider:has(.who .mood-{mood}) .name-line b"))
}

test "each face shows how that passenger has been treated" {
  tab = open_at_maryland_with_no_change_given()
  tab.click("Take all fares")
  pick(tab, ["Blessing", "Alhaja Risi"])
  tab.click("Join them with ₦1,000")
  expect looking(tab, "cross") == ["Pa Coker", "Alhaja Risi"]
  expect looking(tab, "glad") == ["Sergeant Bassey", "Musa"]
  expect looking(tab, "calm") == ["Blessing", "Femi", "Zainab", "Chief Okafor", "Ngozi"]
}
