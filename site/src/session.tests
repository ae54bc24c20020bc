import test_tabs { css, open_tab }
import ./playing { good_name, save_of }

// A whole fortnight as the first release saved it, with one day on each line.
const old_save: Str = embed "saved_fortnight.json"

// If this fails, then people's saved games have changed too. Don't just record it again: first give
// the slot in session.stet a new key.
test "a game that was saved earlier still ends as it did" with test_tabs {
  tab = open_tab("/")
  tab.store(:local, "fortnight", old_save)
  tab.reload()
  expect tab.texts(css(".totals dd")) == ["4", "2", "8", "0", "₦0"]
  expect tab.texts(css(".wishes dd")) == ["16 of 16"] and good_name(tab) == "+21"
}

// A tab that's frozen, or in the back/forward cache, doesn't hear what other tabs save.
test "starting work in a tab that slept doesn't wipe the game that was played meanwhile"
    with test_tabs {
  tab = open_tab("/")
  played = save_of(it => it.day.number() == 9)
  tab.store(:local, "fortnight", played, is_heard: false)
  tab.click("Start work")
  expect tab.texts(css(".day dd")) == ["Day 9 of 12"]
  expect tab.stored(:local, "fortnight") == played
}
