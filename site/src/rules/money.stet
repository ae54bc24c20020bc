// Banknotes, and the ways in which a handful of them can make up an amount. Amounts are in naira.
import json { Json }

pub table Note | value: Int {
  hundred      | 100
  two_hundred  | 200
  five_hundred | 500
  thousand     | 1000
}

pub Note is Json

pub type Count = Int where it >= 0

// A handful of notes.
pub data Wad {
  hundreds: Count = 0,
  two_hundreds: Count = 0,
  five_hundreds: Count = 0,
  thousands: Count = 0,
}

pub Wad is Json

pub fn Wad.single(note: Note) -> Wad {
  claim every other: Note {
    result.count(other) == (if other == note { 1 } else { 0 })
  }

  match note {
    :hundred => Wad { hundreds: 1 }
    :two_hundred => Wad { two_hundreds: 1 }
    :five_hundred => Wad { five_hundreds: 1 }
    :thousand => Wad { thousands: 1 }
  }
}

pub fn Wad.count(self, note: Note) -> Count {
  match note {
    :hundred => @hundreds
    :two_hundred => @two_hundreds
    :five_hundred => @five_hundreds
    :thousand => @thousands
  }
}

pub fn Wad.value(self) -> Int {
  100 * @hundreds + 200 * @two_hundreds + 500 * @five_hundreds + 1000 * @thousands
}

pub proof fn a_wad_is_worth_its_notes(wad: Wad) {
  claim wad.value() == Note.all.sum(note => note.value * wad.count(note))
}

// Lists the notes one by one, largest first.
pub fn Wad.notes(self) -> List<Note> {
  Note.all.reversed().flat_map(note => List.filled(@count(note), note))
}

pub fn Wad.covers(self, other: Wad) -> Bool {
  claim result == every note: Note { other.count(note) <= @count(note) }

  other.hundreds <= @hundreds
    and other.two_hundreds <= @two_hundreds
    and other.five_hundreds <= @five_hundreds
    and other.thousands <= @thousands
}

pub fn Wad.plus(self, other: Wad) -> Wad {
  claim every note: Note { result.count(note) == @count(note) + other.count(note) }

  Wad {
    hundreds: @hundreds + other.hundreds,
    two_hundreds: @two_hundreds + other.two_hundreds,
    five_hundreds: @five_hundreds + other.five_hundreds,
    thousands: @thousands + other.thousands,
  }
}

pub fn Wad.minus(self, other: Wad) -> Wad {
  require @covers(other)
  claim every note: Note { result.count(note) == @count(note) - other.count(note) }

  Wad {
    hundreds: @hundreds - other.hundreds,
    two_hundreds: @two_hundreds - other.two_hundreds,
    five_hundreds: @five_hundreds - other.five_hundreds,
    thousands: @thousands - other.thousands,
  }
}

// The notes that this one is broken into, if it's large enough to break.
pub fn Note.broken(self) -> Wad? {
  claim (result is none) == (@value < 500)
  claim if result is some(pieces) {
    pieces.value() == @value
      and (pieces.hundreds, pieces.two_hundreds, pieces.thousands) == (1, 2, 0)
  }

  match self {
    :five_hundred => Wad { hundreds: 1, two_hundreds: 2 }
    :thousand => Wad { hundreds: 1, two_hundreds: 2, five_hundreds: 1 }
    :hundred | :two_hundred => none
  }
}

// Lists the ways to count an amount out of this wad, starting with the one that has the largest
// notes. Taking the largest note that fits isn't enough, since ₦600 may have to be three ₦200s.
pub fn Wad.ways_to_make(self, amount: Int) -> List<Wad> {
  claim every way in result { @can_pay(amount, way) }
  claim every way: Wad {
    if @can_pay(amount, way) { result.has(way) }
  }

  var ways = List<Wad>()
  for thousands in reverse 0..=@thousands {
    invariant every way: Wad {
      if @can_pay(amount, way) and way.thousands > thousands { ways.has(way) }
    }

    for five_hundreds in reverse 0..=@five_hundreds {
      for two_hundreds in reverse 0..=@two_hundreds {
        invariant every way: Wad {
          if @can_pay(amount, way)
              and (way.thousands, way.five_hundreds, way.two_hundreds)
                > (thousands, five_hundreds, two_hundreds) {
            ways.has(way)
          }
        }

        larger = Wad { two_hundreds, five_hundreds, thousands }
        rest = amount - larger.value()
        if rest >= 0 and rest % 100 == 0 and rest / 100 <= @hundreds {
          ways.push(Wad { ..larger, hundreds: rest / 100 })
        }
      }
    }
  }

  ways
}

spec fn Wad.can_pay(self, amount: Int, way: Wad) -> Bool { @covers(way) and way.value() == amount }

pub fn naira(amount: Int) -> Text { "₦{amount.with_commas()}" }
