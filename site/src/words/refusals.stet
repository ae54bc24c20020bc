import ../rules/favors { Objection }
import ../rules/trip { Refusal }

pub table explain(refusal: Refusal) -> Str {
  :not_aboard         => "They aren't on the bus."
  :fare_already_paid  => "That fare has been paid already."
  :fares_uncollected  => "Take everyone's fare before you drive on."
  :nothing_owed       => "They aren't owed anything."
  :too_much           => "That note is more than they're owed."
  :notes_not_in_hand  => "You don't have that note."
  :too_few            => "It takes two people to share a note."
  :different_stops    => "Only people who get off at the same stop can share a note."
  :wrong_sum          => "A shared note has to equal their change exactly."
  :too_small_to_break => "Only ₦500 and ₦1,000 can be broken."
  :end_of_the_line    => "CMS is the last stop."
}

pub fn explain_objection(objection: Objection) -> Text {
  match objection {
    :not_earned => "They don't owe you a favor."
    :already_used => "They've done you their favor already."
    :another_kind => "That isn't the favor that they owe you."
    :not_aboard => explain(:not_aboard)
    :fare_due => "Take their fare before you ask a favor."
    :in_feud(rival) => "“No favors until you settle my feud with {rival.label}.”"
    :word_already_sent => "Word has gone out once today already."
    :no_day_left => "This is your last day, so it's too late to send word."
    :named_twice => "Word has to go to two different people."
  }
}
