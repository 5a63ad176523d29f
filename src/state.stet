// What's saved, and the one way to change it.
import server/rules
import server/saved_state
import server/store
import ./rota { Rota }

pub type State { pub rota: Rota = Rota() }
pub State is store.Tables

pub const database = saved_state.Database<State>.new()

pub State is saved_state.Stored {
  fn rules(before: State, after: State, edit tx: saved_state.Tx) {
    // No change leaves anyone with a visit that they can't make.
    proved require if before.rota.is_workable(tx.now) { after.rota.is_workable(tx.now) }
    proved require if before.rota.has_joined_up_shifts() { after.rota.has_joined_up_shifts() }
    proved require if before.rota.keeps_to_windows() { after.rota.keeps_to_windows() }
    proved require if before.rota.has_valid_taken_from() {
      after.rota.has_valid_taken_from() and after.rota.tracks_taken_from(before.rota, tx.now)
    }

    proved require after.rota.revives_no_call(before.rota)
    proved require after.rota.alters_no_visit(before.rota)
    proved require after.rota.moves_no_visit_without_cause(before.rota, tx.now)
    proved require after.rota.gives_only_what_fits(before.rota)
    proved require after.rota.covers_without_uncovering(before.rota)
    proved require after.rota.takes_no_visit_without_cause(before.rota, tx.now)
  }
}

// Runs `apply` on a draft of the rota, with the time, and waits until its edits are on disk. If it
// fails, they're discarded. Changes run one after another, so each sees all the earlier ones.
pub inline fn change<T: Copy + Owned, E: Copy + Owned>(
  apply: pure fn(edit Rota, Moment) -> T fails E uses nothing,
) -> T {
  database.change(rules.no_caller(), (state, tx) => apply(edit state.rota, tx.now))
}
