// The game that's being played, which is kept in the browser as its seed and its moves.
import json { Json }
import storage
import widgets/toasts
import ./rules/game { Game, Move, OutOfTurn }
import ./rules/trip { Refusal }
import ./words/refusals

data Saved { seed: Int = 0, moves: List<Move> = [] }
Saved is Json

live store = storage.slot("fortnight", Saved {})

pub live has_started = @store.found is not none
pub live current = game.replay(@store.value.seed, @store.value.moves)

// Notes can be taken back until the bus moves or another fare comes in.
pub live can_undo = ends_in_handover(@store.value.moves)

fn ends_in_handover(moves: [Move]) -> Bool { moves.last() is some(:give(_) | :join(_)) }

pub fn undo() {
  @store.change(saved => if ends_in_handover(saved.moves) { _ = saved.moves.pop() })
}

pub fn start() { @store.set(Saved { seed: Random.below(1_000_000) }) }

// Makes a move, or tells the player why it can't be made. It's tried on the newest saved game,
// since another tab may have moved on.
pub fn play(move: Move) -> ignorable Bool {
  @store.change(saved => {
    var latest = game.replay(saved.seed, saved.moves)
    latest.play(move)
    saved.moves.push(move)
  }) catch refusal {
    reason = match refusal {
      Refusal(why) => refusals.explain(why)
      OutOfTurn(_) => "That can't be done now."
    }

    toasts.show(reason, kind: :warning)
    return false
  }

  true
}
