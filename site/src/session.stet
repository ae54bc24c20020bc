// The game that's being played, which is kept in the browser as its seed and its moves.
import json { Json }
import storage
import ./notices
import ./picking
import ./rules/favors { Objection }
import ./rules/game { Game, Move, OutOfTurn }
import ./rules/trip { Refusal }
import ./words/refusals

data Saved { seed: Int = 0, moves: List<Move> = [] }
Saved is Json

// This area is the one that outlasts a crash.
live store = storage.slot("fortnight", Saved {}, area: :unsent, on.outside_change: picking.clear())

// Earlier releases kept the game here. It's played from here until its next change, since a copy
// made on opening could replace a newer game that's still on its way back from a crash.
live old_store =
  storage.slot("fortnight", Saved {}, on.outside_change: if not @has_new_save { picking.clear() })

live has_new_save = @store.found is not none or @store.is_unreadable
live found = if @has_new_save { @store.found } else { @old_store.found }
live kept = @found else Saved {}

pub live has_started = @found is not none
pub live is_unreadable = if @has_new_save { @store.is_unreadable } else { @old_store.is_unreadable }
pub live current = game.replay(@kept.seed, @kept.moves)

// Notes and favors can be taken back until the bus moves or another fare comes in.
pub live can_undo = ends_in_handover(@kept.moves)

fn ends_in_handover(moves: [Move]) -> Bool { moves.last() is some(:give(_) | :join(_) | :favor(_)) }

pub fn undo() {
  change_shown(saved => if ends_in_handover(saved.moves) { _ = saved.moves.pop() })
}

pub fn start() {
  seed = Random.below(1_000_000)
  change_shown(saved => saved = Saved { seed })
}

// Makes a move, or tells the player why it can't be made.
pub fn play(move: Move) -> ignorable Bool {
  change_shown(saved => {
    var latest = game.replay(saved.seed, saved.moves)
    latest.play(move)
    saved.moves.push(move)
  }) catch refusal {
    reason = match refusal {
      Refusal(why) => refusals.explain(why)
      Objection(why) => refusals.explain_objection(why)
      OutOfTurn(_) => "That can't be done now."
    }

    notices.show(reason, kind: :warning)
    false
  }
}

// Every save goes through here. A tab that was frozen hasn't heard what others saved meanwhile, so
// it catches up in place of changing a game that the player hasn't seen, and returns false.
fn change_shown<E>(make_change: pure fn(edit Saved) fails E) -> ignorable Bool fails E {
  shown = copy @kept
  @store.read_again()
  @old_store.read_again()
  if @kept != shown {
    notices.show("The game had moved on in another tab. Here's where it stands.")
    return false
  }

  @store.change(saved => {
    saved = copy shown
    make_change(edit saved)
  })

  // An earlier release can't read this. So a tab that still runs one says that it can't save, where
  // it would otherwise go on with a game that nothing will open again.
  if @old_store.found is not none and not @store.has_failed {
    _ = Storage.set(:local, "fortnight", "moved")
  }

  true
}
