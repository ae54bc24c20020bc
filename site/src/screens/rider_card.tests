import test_tabs { BrowserTab, css }
import ../playing { open_saved }
import ../rules/cast { Person }
import ../rules/players
import ../session { open_old_save }

with test_tabs

// What a screen reader says of this passenger, after the button's name.
fn announced(tab: BrowserTab, person: Person) -> Text {
  tab.attribute("Pick {person.label}", "aria-description") else ""
}

test "a screen reader is told of a wish as it now stands, and of ties" {
  set_time_limit(60s)
  tab = open_old_save(127)
  expect tab.is_visible("Day 12 of 12")
  expect announced(tab, :zainab) == "Shy. Engaged to Femi"
  expect announced(tab, :sergeant) == "Fiery. Needs a friend. Friendly with Blessing"
}

test "a screen reader is told who sent for a passenger" {
  set_time_limit(60s)
  tab = open_saved(it => it.sender_for(:ekaette) == :pa_coker, player: players.collector)
  expect announced(tab, :ekaette).contains(". Sent for by Pa Coker")
}
