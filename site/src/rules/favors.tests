import ./cashbook
import ./game { Game, board, finish_the_trip, pocket_the_day, send_off, take_the_fares }
import ./joining { Payment, Plan }
import ./money { Count, Wad }
import ./progress
import ./ties
import ./trip { Refusal, Ticket }

// A game in which these two have met until their wishes were granted, and the player has heard.
fn game_after(a: Person, b: Person) -> Game {
  var played = Game(1)
  send_off(edit played, [a, b], times: 3, teller: a)
  played
}

fn to_yaba(person: Person, offer: Wad = Wad { thousands: 1 }, old_debt: Count = 0) -> Ticket {
  Ticket { person, from: :ojota, to: :yaba, fare: 300, offer, old_debt }
}

fn Game.ask(edit self, person: Person, request: Request) {
  @play(:favor(Favor { person, request }))
}

test "Blessing breaks the one note in hand, is still owed her change, and won't do it again" {
  var played = game_after(:blessing, :alhaja)
  board(edit played, [to_yaba(:blessing)])
  played.play(:collect([:blessing]))
  played.ask(:blessing, :break_note(:thousand))
  expect played.trip.till.hand == Wad { hundreds: 1, two_hundreds: 2, five_hundreds: 1 }
  expect played.owed_to(:blessing) == 700
  expect played.ask(:blessing, :break_note(:five_hundred)) fails Objection.already_used

  played.play(:give(Payment {
    person: :blessing,
    notes: Wad { two_hundreds: 1, five_hundreds: 1 },
  }))

  expect played.trip.till.hand == Wad { hundreds: 1, two_hundreds: 1 }
  lines = Note.all.map(note => cashbook.line_for(played.trip, note))
  expect lines.map(line => (line.swapped_out, line.swapped_in)) == [(0, 1), (0, 2), (0, 1), (1, 0)]

  board(edit played, [to_yaba(:blessing)], day: :payday)
  played.play(:collect([:blessing]))
  expect played.ask(:blessing, :break_note(:thousand)) fails Objection.already_used
}

test "Chief breaks a note only after his fare, and only one that's in hand, and thinks nothing of it" {
  var played = game_after(:chief, :tunde)
  board(edit played, [to_yaba(:chief, offer: Wad { hundreds: 3 })], float: Wad { thousands: 1 })
  expect played.ask(:chief, :break_note(:thousand)) fails Objection.fare_due
  played.play(:collect([:chief]))
  before = played
  expect played.ask(:chief, :break_note(:five_hundred)) fails Refusal.notes_not_in_hand
  expect played.ask(:chief, :break_note(:hundred)) fails Refusal.too_small_to_break
  expect played.ask(:tunde, :break_note(:thousand)) fails Objection.not_aboard
  expect played == before

  played.ask(:chief, :break_note(:thousand))
  finish_the_trip(edit played)
  expect played.remarks.is_empty() and played.used_favors.size == 1
}

test "₦500 becomes two ₦200s and a ₦100" {
  var played = game_after(:blessing, :alhaja)
  board(edit played, [to_yaba(:alhaja, offer: Wad.single(:five_hundred))])
  played.play(:collect([:alhaja]))
  played.ask(:alhaja, :break_note(:five_hundred))
  expect played.trip.till.hand == Wad { hundreds: 1, two_hundreds: 2 }
}

test "a job earns both of them a favor, but only once it has been heard of" {
  var played = Game(1)
  send_off(edit played, [:musa, :funke], teller: :musa)
  send_off(edit played, [:terna, :musa, :funke])
  board(edit played, [to_yaba(:funke), to_yaba(:musa)])
  expect not Person.all.any(person => played.has_earned_favor(person))
  expect played.ask(:musa, :break_note(:thousand)) fails Objection.not_earned

  before = played.heard()
  played.play(:collect([:funke]))
  expect Person.all.filter(person => played.has_earned_favor(person)) == [:musa, :funke]
  expect progress.news_since(before, played.heard()).map(it => (it.story.after, it.granted))
    == [(:hired, [:musa, :funke]), (:nodding, [])]
}

test "the news announces a favor once, whichever of two friendships is heard of first" {
  var played = Game(1)
  send_off(edit played, [:blessing, :terna, :musa], times: 2)
  tellers: List<Person> = each([:blessing, :musa], [:musa, :blessing], [:terna])
  board(edit played, tellers.map(person => to_yaba(person)))
  var announced = List<Person>()
  for teller in tellers {
    before = played.heard()
    played.play(:collect([teller]))
    announced += progress.news_since(before, played.heard()).flat_map(it => it.granted)
    expect announced == [:terna]
  }
}

test "a friend earns no favor from someone who wanted something else" {
  played = game_after(:pa_coker, :blessing)
  expect Person.all.filter(person => played.has_earned_favor(person)) == [:pa_coker]
}

test "a feud that's still untold isn't given as the reason" {
  var played = game_after(:blessing, :alhaja)
  send_off(edit played, [:alhaja, :chief], times: 2)
  board(edit played, [to_yaba(:alhaja)])
  expect played.ask(:alhaja, :break_note(:thousand)) fails Objection.fare_due
  played.play(:collect([:alhaja]))
  expect played.ask(:alhaja, :break_note(:thousand)) fails Objection.in_feud(:chief)
}

test "Zainab's gift is all that she's still owed, old debt included, and counts as paying her" {
  var played = game_after(:femi, :zainab)
  board(
    edit played,
    [to_yaba(:zainab, offer: Wad.single(:five_hundred), old_debt: 200), to_yaba(:musa)],
    float: Wad { hundreds: 2 },
  )
  played.play(:collect([:zainab, :musa]))
  hundred = Payment { person: :zainab, notes: Wad.single(:hundred) }
  played.play(:give(hundred))
  hand = played.trip.till.hand
  played.ask(:zainab, :keep_change)
  expect played.trip.seats.map(seat => seat.gift) == [300, 0] and played.trip.till.hand == hand

  // Before her gift, she and Musa could have shared the ₦1,000.
  expect played.play(:give(hundred)) fails Refusal.nothing_owed
  join = Plan { people: [:zainab, :musa], top_ups: [], note: :thousand }
  expect played.play(:join(join)) fails Refusal.nothing_owed

  finish_the_trip(edit played)
  expect played.remarks.map(it => (it.person, it.deed.points)) == [(:zainab, 2), (:musa, -4)]
  expect cashbook.balance(played.trip)
    == cashbook.Balance { float: 200, fares: 600, gifts: 300, owed_before: 200, owed_now: 700 }
  expect hand.value() == 200 + (300 + 300 - 200) + (300 + 700)

  var tickets = List<Ticket>()
  while tickets.is_empty() {
    pocket_the_day(edit played)
    tickets = played.trip.seats.map(seat => seat.ticket).filter(it => it.person == :zainab)
  }

  expect tickets[0].old_debt == 0
}

test "a gift earns +2 from someone who was handed nothing" {
  var played = game_after(:femi, :zainab)
  board(edit played, [to_yaba(:femi)])
  played.play(:collect([:femi]))
  expect played.ask(:femi, :break_note(:thousand)) fails Objection.another_kind
  played.ask(:femi, :keep_change)
  finish_the_trip(edit played)
  expect played.good_name() == 2 and played.owed_to(:femi) == 0
}

test "someone who holds part of a shared note has no change to give, and still owes the favor" {
  var played = game_after(:femi, :zainab)
  board(edit played, [
    to_yaba(:femi),
    to_yaba(:musa, offer: Wad.single(:five_hundred), old_debt: 100),
  ])
  played.play(:collect([:femi, :musa]))
  played.play(:join(Plan { people: [:femi, :musa], top_ups: [], note: :thousand }))
  expect played.ask(:femi, :keep_change) fails Refusal.nothing_owed
  expect played.used_favors.is_empty()
}

test "Terna sends word on Saturday, and on Monday the two ride together with someone gentle" (
  seed: Int,
) {
  var played = Game(seed)
  send_off(edit played, [:terna, :pa_coker], times: 2, teller: :terna)
  board(edit played, [to_yaba(:terna), to_yaba(:pa_coker)], day: :party)
  played.play(:collect([:terna, :pa_coker]))
  expect played.ask(:terna, :send_word(:ekaette, :ekaette)) fails Objection.named_twice
  played.ask(:terna, :send_word(:mama_ejima, :ekaette))
  expect played.ask(:pa_coker, :send_word(:femi, :zainab)) fails Objection.word_already_sent
  expect played.favor_used_by(:pa_coker) is none and played.sender_for(:ekaette) is none

  pocket_the_day(edit played)
  tickets = played.trip.seats.map(seat => seat.ticket)
  [one, other] = tickets.filter(it => played.sender_for(it.person) == :terna) else panic("not two")
  expect tickets.size == 11
    and ties.pair(one.person, other.person) == ties.pair(:ekaette, :mama_ejima)
  expect one.to == other.to and one.change() > 0 and other.change() > 0
  expect tickets.any(it => it.to == one.to and it.person.temper == :gentle)

  pocket_the_day(edit played)
  expect played.sender_for(:ekaette) is none
}

test "word can go to the sender, and can go out on day 11 but not on day 12" {
  var played = game_after(:terna, :pa_coker)
  board(edit played, [to_yaba(:terna)], day: :empty_banks)
  played.play(:collect([:terna]))
  played.ask(:terna, :send_word(:terna, :pa_coker))
  pocket_the_day(edit played)
  expect played.sender_for(:terna) == :terna

  while not played.trip.aboard().any(seat => seat.ticket.person == :pa_coker) {
    take_the_fares(edit played)
    played.play(:drive)
  }

  take_the_fares(edit played)
  expect played.ask(:pa_coker, :send_word(:femi, :zainab)) fails Objection.no_day_left
}

test "the sergeant won't send word during his feud, and will after the truce" {
  var played = game_after(:sergeant, :pa_coker)
  send_off(edit played, [:sergeant, :alhaja], times: 2)
  board(edit played, [to_yaba(:sergeant)])
  played.play(:collect([:sergeant]))
  expect played.ask(:sergeant, :send_word(:femi, :zainab)) fails Objection.in_feud(:alhaja)

  send_off(edit played, [:sergeant, :alhaja, :musa])
  board(edit played, [to_yaba(:sergeant)], day: :payday)
  played.play(:collect([:sergeant]))
  expect played.ask(:sergeant, :send_word(:femi, :zainab)) succeeds
}

test "on the last day, it's too late for a favor from whoever isn't riding or has got off" {
  var played = game_after(:tunde, :chief)
  board(edit played, [to_yaba(:chief)], day: :empty_banks)
  expect not played.is_too_late_for_favor(:tunde)

  board(edit played, [to_yaba(:chief)], day: :last_run)
  expect played.is_too_late_for_favor(:tunde) and not played.is_too_late_for_favor(:chief)
  take_the_fares(edit played)
  played.play(:drive)
  expect not played.is_too_late_for_favor(:chief)
  played.play(:drive)
  expect played.is_too_late_for_favor(:chief)
}
