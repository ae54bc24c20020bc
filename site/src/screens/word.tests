import test_tabs { BrowserTab, css, role }
import ../playing {
  favor, finish_the_day, open_saved, open_with, put_save, save_of, save_with, stored_save,
}
import ../rules/cast { Person }
import ../rules/game { Game }
import ../rules/players

with test_tabs

fn is_willing(played: Game, person: Person) -> Bool { played.objection_of(person) is none }

fn choose(tab: BrowserTab, one: Str, other: Str) {
  tab.type("Send word to", one)
  tab.type("And to", other)
}

fn send_word(tab: BrowserTab, sender: Str, one: Str, other: Str) {
  tab.click("Send word, as {sender}'s favor")
  choose(tab, one, other)
  tab.click("Send word")
}

test "word goes out once a day, and after a reload the two cards say who sent for them" {
  set_time_limit(60s)
  tab = open_saved(it => is_willing(it, :terna) and is_willing(it, :pa_coker))
  send_word(tab, "Terna", "ekaette", "mama_ejima")
  expect not tab.is_visible(role(:dialog)) and favor(tab, "terna") == "Favor used: send word"
  tab.click("Send word, as Pa Coker's favor")
  expect tab.is_visible("Word has gone out once today already.")
  expect not tab.is_visible(role(:dialog)) and favor(tab, "pa_coker") == "Owes a favor"
  expect tab.count(css(".sent-for")) == 0

  finish_the_day(tab)
  tab.click(css(".evening > header button"))
  tab.reload()
  expect tab.count(css(".rider")) == 11 and tab.count(css(".destination:has(.sent-for)")) == 1
  expect tab.texts(css(".rider:has(.sent-for) .name-line b")).sorted() == ["Ekaette", "Mama Ejima"]
  expect tab.texts(css(".sent-for")) == ["Sent for by Terna", "Sent for by Terna"]
}

test "word to one person twice is refused, and word that's taken back brings nobody" {
  set_time_limit(60s)
  tab = open_saved(it => is_willing(it, :sister_joy))
  send_word(tab, "Sister Joy", "femi", "femi")
  expect tab.is_visible("Word has to go to two different people.")
  tab.type("And to", "zainab")
  expect tab.has_text(role(:dialog), "Zainab (shy): Hopes for a husband")
  tab.click("Send word")
  tab.click("Take it back")
  expect favor(tab, "sister_joy") == "Owes a favor"

  finish_the_day(tab)
  tab.click(css(".evening > header button"))
  expect tab.count(css(".rider")) == 11 and tab.count(css(".sent-for")) == 0
}

test "word can be called off, and another tab's move calls it off too" {
  tab = open_saved(it => is_willing(it, :sister_joy))
  tab.press_in("Send word, as Sister Joy's favor", "enter")
  expect tab.is_focused("Send word to") and tab.is_disabled("Send word")
  tab.press("escape")
  expect tab.is_focused("Send word, as Sister Joy's favor")

  tab.press("enter")
  expect tab.is_visible(role(:dialog))
  put_save(tab, save_of(it => it.day == :payday))
  expect not tab.is_visible(role(:dialog))
}

const wait_for_news = "They've shared a note since, so wait for their news"

fn hunch(tab: BrowserTab) -> List<Text> { tab.texts(css(".word-hunch p")) }

// By now Blessing is hired, Ekaette is on trial, Femi is courting Ngozi and Zainab is engaged.
fn ask_pa_coker_on_day_7() -> BrowserTab {
  tab = open_saved(it => it.day.number() == 7 and is_willing(it, :pa_coker))
  tab.click("Send word, as Pa Coker's favor")
  tab
}

test "the hunch needs two different people, and follows each change of choice aloud" {
  set_time_limit(60s)
  tab = ask_pa_coker_on_day_7()
  expect tab.count(css(".word-hunch[aria-live=polite][aria-atomic=true]")) == 1
  tab.type("Send word to", "ekaette")
  expect hunch(tab).is_empty()
  tab.type("And to", "ekaette")
  expect hunch(tab).is_empty()

  job: List<Text> = [
    "Now: Job trial",
    "Should bring: Hired",
    "Would grant a wish for Ekaette and Mama Ejima",
  ]
  tab.type("And to", "mama_ejima")
  expect hunch(tab) == job
  choose(tab, "mama_ejima", "ekaette")
  expect hunch(tab) == job
  choose(tab, "zainab", "femi")
  expect hunch(tab) == ["Now: Smitten", "Should bring: Friends", "Femi and Zainab are spoken for"]
  tab.type("Send word to", "")
  expect hunch(tab).is_empty()
}

test "the hunch doesn't give away a job that nobody has told of" {
  set_time_limit(60s)
  tab = open_saved(
    played => is_willing(played, :pa_coker)
      and players.all_stories(played)
        .any(it => it.after == :hired and it.couple.has(:ekaette) and it.teller is none)
  )
  tab.click("Send word, as Pa Coker's favor")
  choose(tab, "ekaette", "mama_ejima")
  expect hunch(tab) == ["Last heard: Job trial", wait_for_news]
}

test "two who have shared a note get no forecast, aboard or not, until it's taken back" {
  set_time_limit(60s)
  tab = open_with(save_with(1, players.moves_until(1, it => it.is_over)[..62]))
  tab.click("Send word, as Sister Joy's favor")
  choose(tab, "musa", "funke")
  expect hunch(tab) == ["Last heard: Job trial", wait_for_news] and not tab.is_disabled("Send word")
  choose(tab, "zainab", "ibrahim")
  expect hunch(tab) == ["Last heard: Courting", wait_for_news]

  tab.click("Not now")
  tab.click("Take it back")
  tab.click("Send word, as Sister Joy's favor")
  choose(tab, "musa", "funke")
  expect hunch(tab)
    == ["Now: Job trial", "Should bring: Hired", "Would grant a wish for Musa and Barrister Funke"]
}

test "word can go to two for whom it should bring nothing new" {
  set_time_limit(60s)
  tab = ask_pa_coker_on_day_7()
  choose(tab, "blessing", "alhaja")
  expect hunch(tab) == ["Now: Hired", "Should bring: nothing new"]
  tab.click("Send word")

  finish_the_day(tab)
  tab.click(css(".evening > header button"))
  expect tab.count(css(".destination:has(.sent-for)")) == 1
  expect tab.texts(css(".rider:has(.sent-for) .name-line b")).sorted()
    == ["Alhaja Risi", "Blessing"]
}

// Tomorrow's riders follow from the save, so they're unchanged if that is.
test "the hunch fits a phone along with the buttons, and looking at it changes nothing" {
  set_time_limit(60s)
  tab = ask_pa_coker_on_day_7()
  saved = stored_save(tab)
  tab.resize(390, 800)
  choose(tab, "ekaette", "mama_ejima")
  frame = tab.bounding_box(css("dialog.word"))
  expect frame.y >= 0.0 and frame.y + frame.height <= 800.0
  expect frame.x >= 0.0 and frame.x + frame.width <= 390.0
  parts = tab.bounding_boxes(css(".word-hunch p, dialog.word footer button"))
  expect parts.size == 5 and not tab.overflows_horizontally(css("dialog.word"))
  expect parts.all(it => it.y >= frame.y and it.y + it.height <= frame.y + frame.height)

  tab.click("Not now")
  expect favor(tab, "pa_coker") == "Owes a favor" and stored_save(tab) == saved
}
