// The stored data, and the rules that every change to it has to pass.
import server/saved_state { Tx }
import server/store

const max_prizes_per_secretary = 100
const max_seats_per_prize = 1_000

pub type Title = Text where not it.is_blank() and it.size <= 500, "must have 1 to 500 bytes of text"

pub data Prize { name: Title, secretary: Text }

pub data PrizeIndexes { secretary: store.Index<Text> }

pub PrizeIndexes is store.Indexes<Text, Prize> {
  fn add_keys(edit self, _id: Text, prize: Prize) { @secretary.add(prize.secretary) }
}

pub type Role = secretary | publisher | judge

// A member's place in a prize.
pub data Seat { name: Text, role: Role }

pub data SeatIndexes { member: store.Index<Text> }

pub SeatIndexes is store.Indexes<(Text, Text), Seat> {
  fn add_keys(edit self, key: (Text, Text), _seat: Seat) { @member.add(key.1) }
}

pub type State {
  pub prizes: store.Table<Text, Prize, store.InMemory, PrizeIndexes> = store.Table(),

  // By prize and member.
  pub seats: store.Table<(Text, Text), Seat, store.InMemory, SeatIndexes> = store.Table(),
}

pub State is store.Tables

pub const database = saved_state.Database<State>.new()

pub fn State.role(self, prize: Str, member: Str) -> Role? { @seats.get((prize, member))?.role }

pub State is saved_state.Stored {
  keeps_members = true

  fn rules(before: State, after: State, edit tx: Tx) {
    // A new table won't compile until it's listed here. Give it a rule too.
    State { prizes: _, seats: _ } = after

    prize_rules(before, after, edit tx)
    seat_rules(before, after, edit tx)
  }
}

fn prize_rules(before: State, after: State, edit tx: Tx) {
  own_new_prize = after.prizes.all_changes(before.prizes, (_, old_prize, new_prize) => {
    old_prize is none and new_prize is some(prize) and prize.secretary == tx.user_id
  })

  tx.guard_rule("a prize's secretary is always the member who started it", own_new_prize)

  tx.guard_rule(
    "a secretary's prizes are within the quota",
    after.prizes.count_by(it => it.secretary, tx.user_id) <= max_prizes_per_secretary,
    message: "You have too many prizes.",
  )
}

fn seat_rules(before: State, after: State, edit tx: Tx) {
  by_secretary = after.seats.all_changes(before.seats, ((prize, _), _, _) => {
    after.prizes.get(prize)?.secretary == tx.user_id
  })

  tx.guard_rule("only a prize's secretary changes its seats", by_secretary)

  within_quota = after.seats.all_changes(before.seats, ((prize, _), _, _) => {
    after.seats.count_under(prize) <= max_seats_per_prize
  })

  tx.guard_rule("a prize's seats are within the quota", within_quota, message: "The prize is full.")
}
