import test_tabs { css }
import ../playing {
  account, favor, hand, is_aboard, open_saved, open_with, open_with_favor_from, pick, save_with,
  start_work, stored_save,
}
import ../rules/players

with test_tabs

test "nobody owes a favor on the first day" {
  tab = start_work()
  tab.click("Take all fares")
  expect tab.count(css(".favor")) == 0
}

test "Blessing breaks a note, says her line, and can have it taken back" {
  tab = open_with_favor_from(:blessing)
  expect hand(tab) == "3 3 2 3" and favor(tab, "blessing") == "Owes a favor"
  tab.click("Break ₦1,000, as Blessing's favor")
  expect hand(tab) == "4 5 3 2" and account(tab, "blessing") == "Owed ₦200"
  expect favor(tab, "blessing") == "Favor used: break a note"
  expect tab.has_text(css("[data-person=blessing] q"), "Me that has a salary now?")
  expect tab.count(css("[data-person=blessing] .favor button")) == 0

  tab.reload()
  tab.click("Take it back")
  expect hand(tab) == "3 3 2 3" and tab.count(css(".favor q")) == 0
  tab.press_in("Break ₦500, as Blessing's favor", "enter")
  expect hand(tab) == "4 5 1 3" and favor(tab, "alhaja") == "Owes a favor"
}

test "a favor can't be taken back once the bus has moved" {
  tab = open_with_favor_from(:blessing)
  tab.click("Break ₦500, as Blessing's favor")
  tab.click("Drive to Maryland")
  tab.click("Drive anyway")
  tab.press("u")
  expect tab.is_disabled("Take it back") and favor(tab, "blessing") == "Favor used: break a note"
}

test "Femi says keep the change, and is owed it again once that's taken back" {
  tab = open_with_favor_from(:femi)
  (owed, notes) = (account(tab, "femi"), hand(tab))
  tab.click("Keep the change, as Femi's favor")
  expect account(tab, "femi") == owed.replace("Owed", "Let you keep") and hand(tab) == notes
  expect favor(tab, "femi") == "Favor used: keep the change" and not tab.is_visible("Pay Femi")
  tab.press("u")
  expect account(tab, "femi") == owed and favor(tab, "femi") == "Owes a favor"
}

test "Femi is handed part of his change, and his card shows that along with his gift" {
  set_time_limit(60s)
  tab = open_with(save_with(1, players.moves_until(1, it => it.is_over)[..102]))
  expect tab.is_visible("Day 10 of 12")
  pick(tab, ["Femi"])
  expect tab.texts(css(".prompt"))
    == ["Pick someone else for CMS to join with Femi, or press a note to pay it toward the ₦400."]
  tab.click("Hand over ₦100")
  tab.click("Keep the change, as Femi's favor")
  expect account(tab, "femi") == "Got ₦100, and let you keep ₦300"
}

test "a favor that's refused says why, and changes nothing" {
  tab = open_saved(it => it.has_earned_favor(:alhaja) and is_aboard(it, :alhaja, has_paid: false))
  saved = stored_save(tab)
  tab.click("Break ₦500, as Alhaja Risi's favor")
  expect tab.is_visible("Take their fare before you ask a favor.")
  expect stored_save(tab) == saved and favor(tab, "alhaja") == "Owes a favor"
}

test "someone who isn't aboard shows their favor, with nothing to press" {
  tab = open_saved(it => it.day == :market and it.trip.stop == :yaba)
  expect favor(tab, "blessing") == "Owes you a favor: break a note"
  expect tab.count(css("[data-person=blessing] .favor button")) == 0
}
