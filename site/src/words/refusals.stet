import ../rules/trip { Refusal }

pub table explain(refusal: Refusal) -> Str {
  :not_aboard        => "They aren't on the bus."
  :fare_already_paid => "That fare has been paid already."
  :fares_uncollected => "Take everyone's fare before you drive on."
  :nothing_owed      => "They aren't owed anything."
  :too_much          => "That note is more than they're owed."
  :notes_not_in_hand => "You don't have that note."
  :too_few           => "It takes two people to share a note."
  :different_stops   => "Only people who get off at the same stop can share a note."
  :wrong_sum         => "A shared note has to equal their change exactly."
  :end_of_the_line   => "CMS is the last stop."
}
