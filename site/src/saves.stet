// Where the browser keeps the game, as its seed and its moves.
import json { Json }
import storage
import ./picking
import ./rules/game { Move }

pub data Saved { seed: Int = 0, moves: List<Move> = [] }
pub Saved is Json

const key = "fortnight"

// This area is the one that outlasts a crash.
live store = storage.slot(key, Saved {}, area: :unsent, on.outside_change: picking.clear())

pub live found = if @is_carrying_on { @earlier_store.found } else { @store.found }

pub live is_unreadable = if @is_carrying_on {
  @earlier_store.is_unreadable
} else {
  @store.is_unreadable
}

// Takes in whatever other tabs have saved, in case this one was frozen and didn't hear of it.
pub fn read_again() {
  @store.read_again()
  @earlier_store.read_again()
}

pub fn keep(saved: Saved) {
  @store.set(saved)
  if not @store.has_failed { retire_earlier_save() }
}

// Carrying on from an earlier release, which kept the game in another area.
//
// Until this release has saved something, the game is read from there. It isn't copied on opening,
// since that could replace a newer game that's still on its way back from a crash.
live is_carrying_on = @store.found is none and not @store.is_unreadable

live earlier_store =
  storage.slot(key, Saved {}, on.outside_change: if @is_carrying_on { picking.clear() })

// An earlier release can't read this marker. So a tab that still runs one says that it can't save,
// where it would otherwise go on with a game that nothing will open again.
fn retire_earlier_save() {
  if @earlier_store.found is not none { _ = Storage.set(:local, key, "moved") }
}
