// The stored data, and the rules that every change to it has to pass.
import server/saved_state { Tx }
import server/store

const max_prizes_per_secretary = 100

pub type Title = Text where not it.is_blank() and it.size <= 500, "must have 1 to 500 bytes of text"

pub data Prize { name: Title, secretary: Text }

pub data PrizeIndexes { secretary: store.Index<Text> }

pub PrizeIndexes is store.Indexes<Text, Prize> {
  fn add_keys(edit self, _id: Text, prize: Prize) { @secretary.add(prize.secretary) }
}

pub type State {
  pub prizes: store.Table<Text, Prize, store.InMemory, PrizeIndexes> = store.Table(),
}

pub State is store.Tables

pub const database = saved_state.Database<State>.new()

pub State is saved_state.Stored {
  keeps_members = true

  fn rules(before: State, after: State, edit tx: Tx) {
    // A new table won't compile until it's listed here.
    State { prizes } = after

    own_new_prize = prizes.all_changes(before.prizes, (_, old_prize, new_prize) => {
      old_prize is none and new_prize is some(prize) and prize.secretary == tx.user_id
    })

    tx.guard_rule("a prize's secretary is always the member who started it", own_new_prize)

    tx.guard_rule(
      "a secretary's prizes are within the quota",
      prizes.count_by(it => it.secretary, tx.user_id) <= max_prizes_per_secretary,
      message: "You have too many prizes.",
    )
  }
}
