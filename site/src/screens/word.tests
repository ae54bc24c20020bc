import test_tabs { BrowserTab, css, role }
import ../playing { favor, finish_the_day, open_saved, save_of }
import ../rules/cast { Person }
import ../rules/game { Game }

with test_tabs

fn is_willing(played: Game, person: Person) -> Bool { played.objection_of(person) is none }

fn send_word(tab: BrowserTab, sender: Str, one: Str, other: Str) {
  tab.click("Send word, as {sender}'s favor")
  tab.type("Send word to", one)
  tab.type("And to", other)
  tab.click("Send word")
}

test "word goes out once a day, and after a reload the two cards say who sent for them" {
  set_time_limit(60s)
  tab = open_saved(it => is_willing(it, :terna) and is_willing(it, :pa_coker))
  send_word(tab, "Terna", "ekaette", "mama_ejima")
  expect not tab.is_visible(role(:dialog)) and favor(tab, "terna") == "Favor used: send word"
  tab.click("Send word, as Pa Coker's favor")
  expect tab.is_visible("Word has gone out once today already.")
  expect not tab.is_visible(role(:dialog)) and favor(tab, "pa_coker") == "Owes a favor"
  expect tab.count(css(".sent-for")) == 0

  finish_the_day(tab)
  tab.click(css(".evening > header button"))
  tab.reload()
  expect tab.count(css(".rider")) == 11 and tab.count(css(".destination:has(.sent-for)")) == 1
  expect tab.texts(css(".rider:has(.sent-for) .name-line b")).sorted() == ["Ekaette", "Mama Ejima"]
  expect tab.texts(css(".sent-for")) == ["Sent for by Terna", "Sent for by Terna"]
}

test "word to one person twice is refused, and word that's taken back brings nobody" {
  set_time_limit(60s)
  tab = open_saved(it => is_willing(it, :sister_joy))
  send_word(tab, "Sister Joy", "femi", "femi")
  expect tab.is_visible("Word has to go to two different people.")
  tab.type("And to", "zainab")
  expect tab.has_text(role(:dialog), "Zainab (shy): Hopes for a husband")
  tab.click("Send word")
  tab.click("Take it back")
  expect favor(tab, "sister_joy") == "Owes a favor"

  finish_the_day(tab)
  tab.click(css(".evening > header button"))
  expect tab.count(css(".rider")) == 11 and tab.count(css(".sent-for")) == 0
}

test "word can be called off, and another tab's move calls it off too" {
  tab = open_saved(it => is_willing(it, :sister_joy))
  tab.press_in("Send word, as Sister Joy's favor", "enter")
  expect tab.is_focused("Send word to") and tab.is_disabled("Send word")
  tab.press("escape")
  expect tab.is_focused("Send word, as Sister Joy's favor")

  tab.press("enter")
  expect tab.is_visible(role(:dialog))
  tab.store(:local, "fortnight", save_of(it => it.day == :payday))
  expect not tab.is_visible(role(:dialog))
}
