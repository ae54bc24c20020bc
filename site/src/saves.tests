import test_tabs { BrowserTab, css, open_tab }
import ./playing {
  Place, account, good_name, hand, old_save, open_saved, open_with, put_save, save_of, save_with,
  start_work, stored_save,
}
import ./rules/players

with test_tabs

// If this fails, then people's saved games have changed too. Don't just record it again: keep the
// old rules for old saves, or tell the player that their game can't go on.
test "a game that was saved earlier still ends as it did" {
  tab = open_with(old_save, place: :earlier)
  expect tab.texts(css(".totals dd")) == ["4", "2", "8", "0", "₦0", "+21", "0"]
  expect tab.texts(css(".wishes dd")) == ["16 of 16"] and good_name(tab) == "+21"

  // It was The Legend, before that took a good name too.
  expect tab.texts(css(".ending h2")) == ["The Matchmaker of Ojota"]

  // It has the favors that it earned.
  tab.click("The regulars")
  expect tab.texts(css(".favors-earned dd"))[1..] == [
    "Unused: Ngozi, Femi, Zainab and Ibrahim",
    "Unused: Pa Coker, Terna, Sergeant Bassey and Sister Joy",
  ]
}

test "a save that can't be read isn't dropped without a word" {
  tab = open_tab("/")
  expect not tab.is_visible(css(".lost-game"))
  put_save(tab, `{"seed":1,"moves":["a_move_from_a_later_release"]}`, place: each(Place.all))
  tab.reload()
  expect tab.has_text(css(".lost-game"), "Your saved game can't be read.")
}

// A tab that's frozen, or in the back/forward cache, doesn't hear what other tabs save.
test "starting work in a tab that slept doesn't wipe the game that was played meanwhile" {
  tab = open_tab("/")
  played = save_of(it => it.day.number() == 9)
  place = each(Place.all)
  put_save(tab, played, place: place, is_heard: false)
  tab.click("Start work")
  expect tab.texts(css(".day dd")) == ["Day 9 of 12"]
  expect stored_save(tab, place: place) == played
  tab.reload()
  expect tab.texts(css(".day dd")) == ["Day 9 of 12"]
}

// Each way to change the game, and how many of the matchmaker's moves lead to where it's offered.
table Change | moves_before: Size | presses: List<Text> {
  take_fares | 0                  | ["Take all fares"]
  take_one   | 0                  | ["Take Femi's fare"]
  pay        | 1                  | ["Pay Femi"]
  hand_over  | 1                  | ["Pick Femi", "Hand over ₦100"]
  join       | 1                  | ["Pick Femi", "Pick Zainab", "Join them with ₦1,000"]
  take_back  | 2                  | ["Take it back"]
  drive      | 2                  | ["Drive to Maryland"]
  close_day  | 11                 | ["On to Tuesday"]
  favor      | 24                 | ["Break ₦500, as Blessing's favor"]
  start_over | 2                  | ["Start again", "Start over"]
}

// The other tab is one move ahead, or the first day's twelve, where the same press may fit again.
test "a tab changes only the game that it shows, and otherwise catches up" {
  set_time_limit(120s)
  (change, lead) = (each(Change.all), each(1, 12))
  moves = players.moves_until(1, it => it.day.number() == 5)
  newest = save_with(1, moves[..change.moves_before + lead])
  tab = open_tab("/")
  put_save(tab, save_with(1, moves[..change.moves_before]))
  put_save(tab, newest, is_heard: false)
  for press in change.presses { tab.click(press) }
  expect stored_save(tab) == newest

  shown = standing(tab)
  tab.reload()
  expect shown == standing(tab)
}

fn standing(tab: BrowserTab) -> List<Text> { tab.texts(css(".scores dd, .account, .pile .count")) }

test "a game from an earlier release opens where it stood, keeps a move, and can be replaced" {
  set_time_limit(60s)
  tab = open_with(save_of(it => it.day.number() == 9), place: :earlier)
  opened = standing(tab)
  expect tab.is_visible("Day 9 of 12") and stored_save(tab) is none
  tab.click("Take all fares")
  moved = standing(tab)
  tab.reload()
  expect standing(tab) == moved and moved != opened

  tab.click("Start again")
  tab.click("Start over")
  tab.reload()
  expect tab.is_visible("Day 1 of 12") and hand(tab) == "1 1 0 0"
}

// A crash can put the old save back, and so can a tab that still runs an earlier release.
test "whatever first changes a game from an earlier release, the old one never comes back" {
  set_time_limit(120s)
  change = each(Change.all)
  earlier = save_with(1, players.moves_until(1, it => it.day.number() == 5)[..change.moves_before])
  tab = open_with(earlier, place: :earlier)
  other = open_tab("/")
  opened = standing(tab)
  for press in change.presses { tab.click(press) }
  changed = standing(tab)
  expect changed != opened and standing(other) == changed
  expect stored_save(tab, place: :earlier) == "moved"

  put_save(tab, earlier, place: :earlier)
  expect standing(tab) == changed
  tab.reload()
  expect standing(tab) == changed
}

test "a newer game that can't be read isn't quietly replaced by an older one" {
  tab = open_with(save_of(it => it.day.number() == 2), place: :earlier)
  put_save(tab, "not a game")
  tab.reload()
  expect tab.has_text(css(".lost-game"), "Your saved game can't be read.")
}

test "an older save that can't be read is no matter, once there's a newer game" {
  set_time_limit(60s)
  tab = open_saved(it => it.day.number() == 3)
  put_save(tab, "not a game", place: :earlier)
  tab.reload()
  expect tab.is_visible("Day 3 of 12") and not tab.screen().contains("can't be read")

  day_four = save_of(it => it.day.number() == 4)
  put_save(tab, day_four, is_heard: false)
  tab.click("Take all fares")
  expect tab.is_visible("Day 4 of 12") and stored_save(tab) == day_four
  expect tab.count(css(".rider:not(.is-fare_due, .is-waiting_ahead)")) == 0
  expect tab.is_visible("The game had moved on in another tab. Here's where it stands.")
}

test "a game from an earlier release stays where it is while nothing can be saved" {
  earlier = save_with(1, [])
  tab = open_with(earlier, place: :earlier)
  tab.set_storage_full(true)
  tab.click("Take all fares")
  tab.click("Pay Pa Coker")
  expect hand(tab) == "2 0 1 3" and stored_save(tab, place: :earlier) == earlier
}

test "picks outlast the first change to a game from an earlier release" {
  tab = open_with(save_of(it => it.trip.aboard().all(seat => seat.has_paid)), place: :earlier)
  tab.click("Pick Femi")
  tab.click("Hand over ₦100")
  expect tab.attribute("Pick Femi", "aria-pressed") == "true"
}

test "a save that has been tampered with can't make money" {
  tab = start_work()
  put_save(tab, `{"seed":1,"moves":[{"collect":["femi"]},{"collect":["femi"]},"close_day"]}`)
  tab.reload()
  expect hand(tab) == "1 1 0 1"
  put_save(tab, "not a game")
  tab.reload()
  tab.click("Start work")
  expect hand(tab) == "1 1 0 0"
}

test "a save that pays out an absurd number of notes still opens" {
  tab = start_work()
  payment = `{"person":"femi","notes":{"thousands":9223372036854775807}}`
  put_save(tab, `{"seed":1,"moves":[{"collect":["femi"]},{"give":` + payment + "}]}")
  tab.reload()
  expect account(tab, "femi") == "Owed ₦500"
}
