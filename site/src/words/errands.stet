// Where people go to break a note.
import ../rules/days { Day }
import ../rules/route { Stop }

table places(stop: Stop) -> List<Text> {
  :yaba => ["a shoe seller in Tejuosho market", "a bookseller by the railway", "the plantain woman"]
  :cms  => ["the ferry's ticket window", "a suya stand on Marina", "a bureau de change, of all places"]
  else  => ["a roast corn seller", "the newspaper stand", "a boy selling sausage rolls in traffic"]
}

pub fn errand(day: Day, stop: Stop) -> Text {
  choices = places(stop)
  choices[Int(day) % choices.size]
}
