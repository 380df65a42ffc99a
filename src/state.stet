// The stored data, and the rules that every change to it has to pass.
import server/private_rows { Private }
import server/saved_state { Tx }
import server/store
import ./capacity
import ./collapsing
import ./combinations { Combination }
import ./templates { Template }

const max_prizes_per_secretary = 100
const max_seats_per_prize = 1_000
const max_manuscripts_per_publisher = 200

pub type Title = Text where not it.is_blank() and it.size <= 500, "must have 1 to 500 bytes of text"

pub data Prize { name: Title, secretary: Text }

pub data PrizeIndexes { secretary: store.Index<Text> }

pub PrizeIndexes is store.Indexes<Text, Prize> {
  fn add_keys(edit self, _id: Text, prize: Prize) { @secretary.add(prize.secretary) }
}

pub type Role = secretary | publisher | judge

// A member's place in a prize.
pub data Seat { name: Text, role: Role }

pub data SeatIndexes { member: store.Index<Text> }

pub SeatIndexes is store.Indexes<(Text, Text), Seat> {
  fn add_keys(edit self, key: (Text, Text), _seat: Seat) { @member.add(key.1) }
}

// It takes one full group of spots to keep the copies apart.
pub type SpotCount = Int where combinations.group_size <= it <= 50_000

pub data Manuscript {
  title: Title,
  publisher: Text,
  spot_count: SpotCount,
  uploaded_at: Moment,
  is_withdrawn: Bool = false,
}

pub data ManuscriptIndexes { publisher: store.Index<Text> }

pub ManuscriptIndexes is store.Indexes<(Text, Text), Private<Manuscript>> {
  fn add_keys(edit self, _key: (Text, Text), stored: Private<Manuscript>) {
    @publisher.add(stored.read_for_index(@publisher).publisher)
  }
}

// Every text has the same key, under which their shares of memory are added up.
pub data TemplateIndexes { memory: store.Index<Text> }

pub TemplateIndexes is store.Indexes<(Text, Text), Private<Frozen<Template>>> {
  fn add_keys(edit self, _key: (Text, Text), stored: Private<Frozen<Template>>) {
    // A key could give a text away to code that never reads the total.
    claim never uses store.Index.add
    claim never uses store.Index.add_unique
    claim before store.Index<Text>.add_amount(_, key, _) { key == "" }

    @memory.add_amount("", capacity.share_of(stored.read_for_index(@memory)))
  }
}

// The record of a judge's copy. It has their name, so that it's traceable after they've left.
pub data Loan { judge_name: Text, combination: Combination, issued_at: Moment }

// A private row's owner is its prize.
pub type State {
  pub prizes: store.Table<Text, Prize, store.InMemory, PrizeIndexes> = store.Table(),

  // By prize and member.
  pub seats: store.Table<(Text, Text), Seat, store.InMemory, SeatIndexes> = store.Table(),

  // Both by prize and manuscript.
  pub manuscripts: store.Table<(
    Text,
    Text,
  ), Private<Manuscript>, store.InMemory, ManuscriptIndexes> = store.Table(),
  pub templates: store.Table<(
    Text,
    Text,
  ), Private<Frozen<Template>>, store.InMemory, TemplateIndexes> = store.Table(),

  // By prize, manuscript and judge.
  pub loans: store.Table<(Text, Text, Text), Private<Loan>> = store.Table(),
}

pub State is store.Tables

pub const database = saved_state.Database<State>.new()

pub fn State.role(self, prize: Str, member: Str) -> Role? {
  // The rules and the routes both call this, so only this claim would notice a mistake in it.
  claim result == @seats.row((prize, member))?.role

  @seats.get((prize, member))?.role
}

// The sum of every book's share, in every prize.
pub fn State.memory_for_books(self) -> Size { @templates.sum_by(it => it.memory, "") }

// The id of each book that has ever been uploaded to a prize, once, and no other prize's.
pub fn State.book_ids(self, prize: Str) -> List<Text> {
  claim every id: Text {
    result.has(id) == (@manuscripts.row((prize, id)) is not none)
  }

  claim every i in 0..result.size {
    every j in 0..i { result[i] != result[j] }
  }

  @manuscripts.all().under(prize).keys().map(key => key.1)
}

// Withdrawn books count too.
pub fn State.has_uploaded(self, prize: Str, member: Str) -> Bool {
  // The rules and the routes both call this, so only this claim would notice a mistake in it.
  claim result == any id: Text { @saved_manuscript(prize, id)?.publisher == member }

  @manuscripts.all_with_key(it => it.publisher, member).keys().any(key => key.0 == prize)
}

// The id of each judge who has ever borrowed a book, once, and nobody else's.
pub fn State.borrowers(self, prize: Str, id: Str) -> List<Text> {
  claim result.size == @loans.count_under((prize, id))
  claim every judge: Text {
    result.has(judge) == (@loans.row((prize, id, judge)) is not none)
  }

  claim every i in 0..result.size {
    every j in 0..i { result[i] != result[j] }
  }

  @loans.all().under((prize, id)).keys().map(key => key.2)
}

// For claims, which may read any prize's rows.
pub spec fn State.saved_loan(self, prize: Str, id: Str, judge: Str) -> Loan? {
  open(try @loans.row((prize, id, judge)))
}

pub spec fn State.saved_manuscript(self, prize: Str, id: Str) -> Manuscript? {
  open(try @manuscripts.row((prize, id)))
}

pub spec fn State.saved_text(self, prize: Str, id: Str) -> Frozen<Template>? {
  open(try @templates.row((prize, id)))
}

// What's true of all the saved rows together. A new server starts so, and every change keeps it.
pub spec fn State.is_valid(self) -> Bool {
  @books_have_texts() and @texts_are_clear() and @copies_fit_their_books() and @copies_are_apart()
}

pub proof fn new_state_is_valid() {
  claim State {}.is_valid() and State {}.nobody_judges_their_own()
}

// No book's publisher is a judge of its prize, or has a copy of it. This is apart from `is_valid`,
// since a seat that an earlier version saved may break it, and stays.
spec fn State.nobody_judges_their_own(self) -> Bool {
  every key: (Text, Text) {
    if @manuscripts.row(key) is some(stored) {
      @seats.row((key.0, open(stored).publisher))?.role != :judge
        and @loans.row((key.0, key.1, open(stored).publisher)) is none
    }
  }
}

// Every copy that had been issued still has the same text and the same combination.
spec fn State.keeps_copies_of(self, before: State) -> Bool {
  every key: (Text, Text, Text) {
    if before.saved_loan(key.0, key.1, key.2) is some(loan)
        and before.saved_text(key.0, key.1) is some(text) {
      @saved_loan(key.0, key.1, key.2) == loan and @saved_text(key.0, key.1) == text
    }
  }
}

// No two judges are ever sent the same words, however they're spaced.
pub proof fn saved_copies_read_apart(
  state: State,
  prize: Str,
  id: Str,
  judge: Str,
  other_judge: Str,
) {
  require state.is_valid(), judge != other_judge
  claim if state.saved_loan(prize, id, judge) is some(loan)
      and state.saved_loan(prize, id, other_judge) is some(other) {
    state.saved_text(prize, id) is some(book)
      and collapsing.read_apart(book.copy_text(loan.combination), book.copy_text(other.combination))
  }

  if state.saved_loan(prize, id, judge) is some(loan)
      and state.saved_loan(prize, id, other_judge) is some(other)
      and state.saved_text(prize, id) is some(book) {
    templates.far_copies_read_apart(book, loan.combination, other.combination)
  }
}

spec fn State.books_have_texts(self) -> Bool {
  every key: (Text, Text) {
    if @manuscripts.row(key) is some(stored) {
      @templates.row(key) is some(text) and open(text).spots.size == open(stored).spot_count
    }
  }
}

spec fn State.texts_are_clear(self) -> Bool {
  every key: (Text, Text) {
    if @templates.row(key) is some(text) { open(text).is_clear() }
  }
}

spec fn State.copies_fit_their_books(self) -> Bool {
  every key: (Text, Text, Text) {
    if @loans.row(key) is some(loan) {
      @manuscripts.row((key.0, key.1)) is some(stored)
        and open(loan).combination.is_for(open(stored).spot_count)
        and open(loan).combination.has_even_patterns()
    }
  }
}

spec fn State.copies_are_apart(self) -> Bool {
  every key: (Text, Text, Text) {
    every other_judge: Text {
      if other_judge != key.2
          and @loans.row(key) is some(loan)
          and @loans.row((key.0, key.1, other_judge)) is some(other) {
        are_far_apart(loan, other)
      }
    }
  }
}

pub State is saved_state.Stored {
  keeps_members = true

  // The rules that are proved have to be here, and not in a helper.
  fn rules(before: State, after: State, edit tx: Tx) {
    // A new table won't compile until it's listed here. Give it a rule too.
    State { prizes, seats, manuscripts, templates, loans } = after

    own_new_prize = prizes.all_changes(before.prizes, (_, old_prize, new_prize) => {
      old_prize is none and new_prize is some(prize) and prize.secretary == tx.user_id
    })

    tx.guard_rule("a prize's secretary is always the member who started it", own_new_prize)

    by_secretary = seats.all_changes(before.seats, ((prize, _), _, _) => {
      prizes.get(prize)?.secretary == tx.user_id
    })

    tx.guard_rule("only a prize's secretary changes its seats", by_secretary)

    // It's the seat that lets a member trace, and not the name on the prize.
    starts_seated = prizes.all_changes(before.prizes, (id, _, _) => {
      prizes.get(id) is some(prize) and after.role(id, prize.secretary) == :secretary
    })

    one_secretary = seats.all_changes(before.seats, ((prize, member), _, new_seat) => {
      (new_seat?.role == :secretary) == (prizes.get(prize)?.secretary == member)
    })

    tx.guard_rule(
      "the member who started a prize has its one secretary's seat",
      starts_seated and one_secretary,
    )

    judges_are_new = seats.all_changes(before.seats, ((prize, member), _, new_seat) => {
      new_seat?.role != :judge or not after.has_uploaded(prize, member)
    })

    kept_impartial =
      tx.keeps_rule("nobody becomes a judge of a prize to which they've uploaded", judges_are_new)
    proved require kept_impartial

    by_its_publisher = manuscripts.all_changes(
      before.manuscripts,
      ((prize, _), old_row, new_row) => {
        new_row is some(stored)
          and stored.owner == prize
          and open(stored).publisher == tx.user_id
          and (old_row is not none or before.role(prize, tx.user_id) == :publisher)
      },
    )

    kept_publishers = tx.keeps_rule(
      "only its own publisher saves a manuscript, and nobody removes one",
      by_its_publisher,
    )
    proved require kept_publishers

    only_withdrawn = manuscripts.all_changes(before.manuscripts, (_, old_row, new_row) => {
      old_stored = old_row else return true
      new_row is some(stored)
        and open(stored) == Manuscript { ..open(old_stored), is_withdrawn: true }
    })

    kept_manuscripts =
      tx.keeps_rule("the only change to a manuscript is its withdrawal", only_withdrawn)
    proved require kept_manuscripts

    has_its_text = manuscripts.all_changes(before.manuscripts, (key, old_row, new_row) => {
      if old_row is not none { return true }
      new_row is some(stored)
        and templates.get(key) is some(text)
        and open(text).spots.size == open(stored).spot_count
    })

    kept_spot_counts =
      tx.keeps_rule("a new manuscript has a text, with as many spots as it says", has_its_text)
    proved require kept_spot_counts

    with_its_manuscript = templates.all_changes(
      before.templates,
      ((prize, id), old_row, new_row) => {
        new_row is some(text)
          and text.owner == prize
          and manuscripts.has((prize, id))
          and (old_row is not none or not before.manuscripts.has((prize, id)))
      },
    )

    kept_uploads = tx.keeps_rule(
      "a text is first saved with a new manuscript, and nobody removes one",
      with_its_manuscript,
    )
    proved require kept_uploads

    corrected_by_its_publisher = templates.all_changes(
      before.templates,
      ((prize, id), old_row, _) => {
        if old_row is none { return true }
        before.role(prize, tx.user_id) == :publisher
          and before.manuscripts.get((prize, id)) is some(stored)
          and open(stored).publisher == tx.user_id
          and not open(stored).is_withdrawn
      },
    )

    kept_correctors = tx.keeps_rule(
      "only its own seated publisher corrects a text, until it's withdrawn",
      corrected_by_its_publisher,
    )
    proved require kept_correctors

    has_its_variants = templates.all_changes(before.templates, (_, old_row, new_row) => {
      old_text = old_row else return true
      new_row is some(text) and open(text).has_variants_of(open(old_text))
    })

    kept_variants = tx.keeps_rule("a text's variants never change", has_its_variants)
    proved require kept_variants

    lent_text_is_fixed = templates.all_changes(before.templates, (key, old_row, _) => {
      old_row is none or loans.count_under(key) == 0
    })

    kept_text = tx.keeps_rule("a text never changes once it's been borrowed", lent_text_is_fixed)
    proved require kept_text

    loan_is_fixed = loans.all_old_rows(before.loans, _ => false)
    kept_loans = tx.keeps_rule("a loan is never changed or removed", loan_is_fixed)
    proved require kept_loans

    by_its_judge = loans.all_changes(before.loans, ((prize, _, judge), _, _) => {
      judge == tx.user_id and before.role(prize, judge) == :judge
    })

    kept_judges = tx.keeps_rule("a copy is only issued to a judge who asks for it", by_its_judge)
    proved require kept_judges

    names_its_judge = loans.all_changes(before.loans, ((_, _, judge), _, new_row) => {
      new_row is some(loan) and tx.members.get(judge)?.name == open(loan).judge_name
    })

    kept_names = tx.keeps_rule("a loan has the name of its judge's account", names_its_judge)
    proved require kept_names

    fits_its_book = loans.all_changes(before.loans, ((prize, id, _), _, new_row) => {
      new_row is some(loan)
        and loan.owner == prize
        and before.manuscripts.get((prize, id)) is some(stored)
        and not open(stored).is_withdrawn
        and open(loan).combination.is_for(open(stored).spot_count)
    })

    kept_lengths =
      tx.keeps_rule("a new copy is of a book that's on offer, and has its length", fits_its_book)
    proved require kept_lengths

    stands_apart = loans.all_changes(before.loans, ((prize, id, _), _, new_row) => {
      new_row is some(loan) and before.borrowers(prize, id).all(judge => {
        before.loans.get((prize, id, judge)) is some(other) and are_far_apart(loan, other)
      })
    })

    kept_apart = tx.keeps_rule("a new copy differs widely from each earlier one", stands_apart)
    proved require kept_apart

    if not tx.skips_proof {
      proved require if before.is_valid() { after.is_valid() }
      proved require after.keeps_copies_of(before)
      proved require if before.is_valid() and before.nobody_judges_their_own() {
        after.nobody_judges_their_own()
      }
    }

    guard_quotas(before, after, edit tx)
  }
}

fn guard_quotas(before: State, after: State, edit tx: Tx) {
  tx.guard_rule(
    "a secretary's prizes are within the quota",
    after.prizes.count_by(it => it.secretary, tx.user_id) <= max_prizes_per_secretary,
    message: "You have too many prizes.",
  )

  has_room = after.seats.all_changes(before.seats, ((prize, _), _, _) => {
    after.seats.count_under(prize) <= max_seats_per_prize
  })

  tx.guard_rule("a prize's seats are within the quota", has_room, message: "The prize is full.")

  tx.guard_rule(
    "a publisher's manuscripts are within the quota",
    after.manuscripts.count_by(it => it.publisher, tx.user_id) <= max_manuscripts_per_publisher,
    message: "You have too many manuscripts.",
  )
}

fn are_far_apart(a: Private<Loan>, b: Private<Loan>) -> Bool {
  open(a).combination.is_far_from(open(b).combination)
}

// The rules read every prize's rows. A claim in main.stet keeps other code from calling this.
fn open<T: Copy + Owned>(stored: Private<T>) -> T {
  stored.read(private_rows.read_as(stored.owner)) else panic("its owner can read a row")
}
