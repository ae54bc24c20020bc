// The notes in the conductor's hand, and where all the others came from and went. The trip decides
// which notes may move, and this keeps count of them.
import ./money { Note, Wad }

pub type Till {
  pub readonly float: Wad,
  pub readonly collected: Wad = Wad {},
  pub readonly paid_out: Wad = Wad {},
  pub readonly shared: Wad = Wad {},
  pub readonly swapped_out: Wad = Wad {},
  pub readonly swapped_in: Wad = Wad {},
  pub readonly hand: Wad,
}
  // Every note is accounted for, one denomination at a time.
  claim every note: Note {
    @float.count(note) + @collected.count(note) + @swapped_in.count(note)
      == @paid_out.count(note) + @shared.count(note) + @swapped_out.count(note) + @hand.count(note)
  }
  // Breaking notes neither makes money nor loses it.
  claim @swapped_in.value() == @swapped_out.value()

internal fn Till.new(float: Wad) -> Till { Till { float, hand: float } }

// Says that the morning's notes are all in hand, and that none has come or gone.
pub spec fn Till.has_only(self, float: Wad) -> Bool { self == Till { float, hand: float } }

internal fn Till.take_in(edit self, notes: Wad) {
  self = Till { ..self, collected: @collected.plus(notes), hand: @hand.plus(notes) }
}

// Says that these notes have come in as a fare, and that nothing else has changed.
pub spec fn Till.has_taken(self, before: Till, notes: Wad) -> Bool {
  (@float, @paid_out, @shared) == (before.float, before.paid_out, before.shared)
    and (@swapped_out, @swapped_in) == (before.swapped_out, before.swapped_in)
    and every note: Note {
      @hand.count(note) == before.hand.count(note) + notes.count(note)
    }
}

internal fn Till.pay_out(edit self, notes: Wad) {
  proved require @hand.covers(notes)

  self = Till { ..self, paid_out: @paid_out.plus(notes), hand: @hand.minus(notes) }
}

internal fn Till.share_out(edit self, notes: Wad) {
  proved require @hand.covers(notes)

  self = Till { ..self, shared: @shared.plus(notes), hand: @hand.minus(notes) }
}

// Says that these notes have been paid out or shared, and that nothing else has changed.
pub spec fn Till.has_given(self, before: Till, paid_out: Wad, shared: Wad) -> Bool {
  (@float, @collected) == (before.float, before.collected)
    and (@swapped_out, @swapped_in) == (before.swapped_out, before.swapped_in)
    and every note: Note {
      @paid_out.count(note) == before.paid_out.count(note) + paid_out.count(note)
        and @shared.count(note) == before.shared.count(note) + shared.count(note)
        and @hand.count(note) == before.hand.count(note) - paid_out.count(note) - shared.count(note)
    }
}

internal fn Till.swap(edit self, large: Wad, pieces: Wad) {
  proved require @hand.covers(large) and pieces.value() == large.value()

  self = Till {
    ..self,
    swapped_out: @swapped_out.plus(large),
    swapped_in: @swapped_in.plus(pieces),
    hand: @hand.minus(large).plus(pieces),
  }
}

// Says that this note has been swapped for its pieces, and that nothing else has changed.
pub spec fn Till.has_broken(self, before: Till, large: Note) -> Bool {
  pieces = large.broken() else return false
  (@float, @collected) == (before.float, before.collected)
    and (@paid_out, @shared) == (before.paid_out, before.shared)
    and @hand.value() == before.hand.value()
    and every note: Note {
      @swapped_out.count(note)
          == before.swapped_out.count(note) + (if note == large { 1 } else { 0 })
        and @swapped_in.count(note) == before.swapped_in.count(note) + pieces.count(note)
    }
}
