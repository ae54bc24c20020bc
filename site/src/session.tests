import test_tabs { BrowserTab, css, open_tab }
import ./playing { good_name, hand, open_with, save_of, save_with }
import ./rules/players

with test_tabs

// A whole fortnight as the first release saved it, with one day on each line.
const old_save: Str = embed "saved_fortnight.json"

pub fn open_old_save(move_count: Size) -> BrowserTab {
  saved = json.decode<Saved>(old_save)
  open_with(save_with(saved.seed, saved.moves[..move_count]))
}

// If this fails, then people's saved games have changed too. Don't just record it again: keep the
// old rules for old saves, or tell the player that their game can't go on.
test "a game that was saved earlier still ends as it did" {
  tab = open_tab("/")
  tab.store(:local, "fortnight", old_save)
  tab.reload()
  expect tab.texts(css(".totals dd")) == ["4", "2", "8", "0", "₦0", "+21", "0"]
  expect tab.texts(css(".wishes dd")) == ["16 of 16"] and good_name(tab) == "+21"

  // It was The Legend, before that took a good name too.
  expect tab.texts(css(".ending h2")) == ["The Matchmaker of Ojota"]

  // It has the favors that it earned.
  tab.click("The regulars")
  expect tab.texts(css(".favors-earned dd"))[1..] == [
    "Unused: Ngozi, Femi, Zainab and Ibrahim",
    "Unused: Pa Coker, Terna, Sergeant Bassey and Sister Joy",
  ]
}

test "a save that can't be read isn't dropped without a word" {
  tab = open_tab("/")
  expect not tab.is_visible(css(".lost-game"))
  tab.store(:local, "fortnight", `{"seed":1,"moves":["a_move_from_a_later_release"]}`)
  tab.reload()
  expect tab.has_text(css(".lost-game"), "Your saved game can't be read.")
}

// A tab that's frozen, or in the back/forward cache, doesn't hear what other tabs save.
test "starting work in a tab that slept doesn't wipe the game that was played meanwhile" {
  tab = open_tab("/")
  played = save_of(it => it.day.number() == 9)
  tab.store(:local, "fortnight", played, is_heard: false)
  tab.click("Start work")
  expect tab.texts(css(".day dd")) == ["Day 9 of 12"]
  expect tab.stored(:local, "fortnight") == played
}

// Each way to change the game, and how many of the matchmaker's moves lead to where it's offered.
table Change | moves_before: Size | presses: List<Text> {
  take_fares | 0                  | ["Take all fares"]
  take_one   | 0                  | ["Take Femi's fare"]
  pay        | 1                  | ["Pay Femi"]
  hand_over  | 1                  | ["Pick Femi", "Hand over ₦100"]
  join       | 1                  | ["Pick Femi", "Pick Zainab", "Join them with ₦1,000"]
  take_back  | 2                  | ["Take it back"]
  drive      | 2                  | ["Drive to Maryland"]
  close_day  | 11                 | ["On to Tuesday"]
  favor      | 24                 | ["Break ₦500, as Blessing's favor"]
  start_over | 2                  | ["Start again", "Start over"]
}

// The other tab is one move ahead, or the first day's twelve, where the same press may fit again.
test "a tab changes only the game that it shows, and otherwise catches up" {
  set_time_limit(120s)
  (change, lead) = (each(Change.all), each(1, 12))
  moves = players.moves_until(1, it => it.day.number() == 5)
  newest = save_with(1, moves[..change.moves_before + lead])
  tab = open_tab("/")
  tab.store(:local, "fortnight", save_with(1, moves[..change.moves_before]))
  tab.store(:local, "fortnight", newest, is_heard: false)
  for press in change.presses { tab.click(press) }
  expect tab.stored(:local, "fortnight") == newest

  shown = (tab.texts(css(".scores dd")), tab.texts(css(".account")), hand(tab))
  tab.reload()
  expect shown == (tab.texts(css(".scores dd")), tab.texts(css(".account")), hand(tab))
}
