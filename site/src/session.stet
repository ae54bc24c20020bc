// The game that's being played, which is kept in the browser as its seed and its moves.
import json { Json }
import storage
import widgets/toasts
import ./picking
import ./rules/favors { Objection }
import ./rules/game { Game, Move, OutOfTurn }
import ./rules/trip { Refusal }
import ./words/refusals

data Saved { seed: Int = 0, moves: List<Move> = [] }
Saved is Json

live store = storage.slot("fortnight", Saved {}, on.outside_change: picking.clear())

pub live has_started = @store.found is not none
pub live is_unreadable = @store.is_unreadable
pub live current = game.replay(@store.value.seed, @store.value.moves)

// Notes and favors can be taken back until the bus moves or another fare comes in.
pub live can_undo = ends_in_handover(@store.value.moves)

fn ends_in_handover(moves: [Move]) -> Bool { moves.last() is some(:give(_) | :join(_) | :favor(_)) }

pub fn undo() {
  change_shown(saved => if ends_in_handover(saved.moves) { _ = saved.moves.pop() })
}

pub fn start() {
  seed = Random.below(1_000_000)
  change_shown(saved => saved = Saved { seed })
}

// Makes a move, or tells the player why it can't be made.
pub fn play(move: Move) -> ignorable Bool {
  change_shown(saved => {
    var latest = game.replay(saved.seed, saved.moves)
    latest.play(move)
    saved.moves.push(move)
  }) catch refusal {
    reason = match refusal {
      Refusal(why) => refusals.explain(why)
      Objection(why) => refusals.explain_objection(why)
      OutOfTurn(_) => "That can't be done now."
    }

    toasts.show(reason, kind: :warning)
    false
  }
}

// Every save goes through here. A tab that was frozen hasn't heard what others saved meanwhile, so
// it catches up in place of changing a game that the player hasn't seen, and returns false.
fn change_shown<E>(make_change: pure fn(edit Saved) fails E) -> ignorable Bool fails E {
  shown = copy @store.value
  is_newest = @store.change(saved => {
    if saved != shown { return false }
    make_change(edit saved)
    true
  })

  if not is_newest {
    toasts.show("The game had moved on in another tab. Here's where it stands.")
  }

  is_newest
}
