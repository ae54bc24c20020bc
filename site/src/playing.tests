// Steps and readings that the page's tests share. Those for the rules are in rules/game.fakes, and
// the conductors who play by themselves are in rules/players.tests.
import json
import test_tabs { BrowserTab, TabStorageArea, css, open_tab }
import ./rules/cast { Person }
import ./rules/game { Game, Move }
import ./rules/players
import ./saves { Saved }

// Where the game is kept, and where earlier releases kept it. These are written out apart from
// saves.stet, so that the tests fail if it starts to look elsewhere.
const save_key = "fortnight"

pub table Place | area: TabStorageArea {
  current       | :unsent
  earlier       | :local
}

// A whole fortnight as the first release saved it, with one day on each line.
pub const old_save: Str = embed "saved_fortnight.json"

// The tab takes this for another tab's save, unless it's asleep and doesn't hear of it.
pub fn put_save(tab: BrowserTab, save: Str, place: Place = :current, is_heard: Bool = true) {
  tab.store(place.area, save_key, save, is_heard: is_heard)
}

pub fn stored_save(tab: BrowserTab, place: Place = :current) -> Text? {
  tab.stored(place.area, save_key)
}

pub fn start_work() -> BrowserTab {
  tab = open_tab("/")
  tab.click("Start work")
  tab
}

// What's saved once `player` has played until `is_far_enough` said to stop.
pub fn save_of(
  is_far_enough: fn(Game) -> Bool,
  seed: Int = 1,
  player: fn(Game) -> Move = players.matchmaker,
) -> Text {
  save_with(seed, players.moves_until(seed, is_far_enough, player: player))
}

pub fn save_with(seed: Int, moves: List<Move>) -> Text {
  "\{\"seed\":{seed},\"moves\":{json.encode(moves)}}"
}

pub fn open_saved(
  is_far_enough: fn(Game) -> Bool,
  seed: Int = 1,
  player: fn(Game) -> Move = players.matchmaker,
) -> BrowserTab {
  open_with(save_of(is_far_enough, seed: seed, player: player))
}

pub fn open_with(save: Str, place: Place = :current) -> BrowserTab {
  tab = open_tab("/")
  put_save(tab, save, place: place)
  tab.reload()
  tab
}

// Opens the first release's fortnight after this many of its moves.
pub fn open_old_save(move_count: Size) -> BrowserTab {
  saved = json.decode<Saved>(old_save)
  open_with(save_with(saved.seed, saved.moves[..move_count]), place: :earlier)
}

// How many ₦100, ₦200, ₦500 and ₦1,000 notes the page shows in hand.
pub fn hand(tab: BrowserTab) -> Text { tab.texts(css(".pile .count")).join(" ") }

pub fn account(tab: BrowserTab, person: Str) -> Text {
  tab.texts(css(".rider[data-person={person}] .account")).join("")
}

pub fn good_name(tab: BrowserTab) -> Text { tab.texts(css(".good-name dd")).join("") }

pub fn pick(tab: BrowserTab, names: [Str]) {
  for name in names { tab.click("Pick {name}") }
}

// Joins Femi to Zainab and Blessing to Alhaja, and pays everyone else.
pub fn work_the_first_day(tab: BrowserTab) {
  tab.click("Take all fares")
  tab.click("Pay Pa Coker")
  pick(tab, ["Femi", "Zainab"])
  tab.click("Join them with ₦1,000")
  tab.click("Drive to Maryland")
  tab.click("Take all fares")
  pick(tab, ["Blessing", "Alhaja Risi"])
  tab.click("Join them with ₦1,000")
  tab.click("Pay Chief Okafor")
  tab.click("Drive to Yaba")
  tab.click("Take all fares")
  tab.click("Pay Ngozi")
  tab.click("Drive to CMS")
}

pub fn is_aboard(played: Game, person: Person, has_paid: Bool) -> Bool {
  played.trip.aboard().any(seat => seat.ticket.person == person and seat.has_paid == has_paid)
}

// The matchmaker plays until this person is owed change, and would do their favor if asked.
pub fn open_with_favor_from(person: Person) -> BrowserTab {
  open_saved(played => played.objection_of(person) is none and played.owed_to(person) > 0)
}

// What the foot of this passenger's card says of their favor.
pub fn favor(tab: BrowserTab, person: Str) -> Text {
  tab.texts(css(".rider[data-person={person}] .favor-status")).join("")
}

// Takes the fares and drives on to CMS, without giving any change.
pub fn finish_the_day(tab: BrowserTab) {
  while tab.is_visible(css(".pouch")) {
    tab.press("t")
    if tab.is_visible(css(".news")) { tab.click("Back to work") }
    tab.press("d")
    if tab.is_visible("Drive anyway") { tab.click("Drive anyway") }
  }
}
