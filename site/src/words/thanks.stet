// What's said about the favors, and what each regular says on doing theirs.
import ../rules/cast { Person }
import ../rules/favors { Favor, Kind }
import ../rules/money { naira }
import ../rules/trip { Trip }
import ./people

pub table name_of(kind: Kind) -> Str {
  :break_note  => "Break a note"
  :keep_change => "Keep the change"
  :send_word   => "Send word"
}

pub fn favor_of(person: Person) -> Text { name_of(favors.kind_for(person.need)).lower_ascii() }

// Says what was done. `trip` is that day's, which has the amount of a gift.
pub fn report(favor: Favor, trip: Trip) -> Text {
  name = favor.person.label
  match favor.request {
    :break_note(note) => "{name} broke {naira(note.value)}."
    :keep_change => {
      gift = trip.seats.filter(seat => seat.ticket.person == favor.person).sum(seat => seat.gift)
      "{name} let you keep {naira(gift)}."
    }
    :send_word(a, b) => "{name} sent word to {people.names([a, b])}."
  }
}

pub table line(person: Person) -> Str {
  :tunde      => "I've counted it twice, and I've written you a receipt."
  :chief      => "A man in my position does not carry small notes. Tell nobody where you got these."
  :ngozi      => "Keep it, and buy some vegetables. I don't like your color."
  :pa_coker   => "Leave it with me. In forty years on the railway, I never lost a passenger."
  :blessing   => "Small notes? Me that has a salary now? Bring it, bring it!"
  :alhaja     => "Face your front while I untie my wrapper. And don't you dare count it!"
  :femi       => "Keep am, my guy! A man in love doesn't count change."
  :terna      => "I can ring them. I have numbers in my phone now."
  :musa       => "A driver always has change for the toll gate. Take, my brother."
  :funke      => "I tender these in full and final settlement of my gratitude."
  :zainab     => "Please keep it. It's the only way that I could think of to say thank you."
  :sergeant   => "They will report to this bus at 0600 hours. It is not an invitation."
  :ekaette    => "They smell of crayfish, and so what? Is it not money?"
  :mama_ejima => "Taiwo, take that note out of your mouth! Here. One of them is a little wet."
  :ibrahim    => "I had a speech. Just keep it."
  :sister_joy => "I'll have a quiet word after choir practice. Nobody says no to me there."
}

expect Set.of(Person.all.map(person => line(person))).size == 16
