// The routes for the manuscripts that publishers lend to a prize.
import error
import json { Json }
import server/http { Created, Later, Reply, Request, Response, SignedIn }
import server/private_rows { Private }
import server/saved_state { Tx }
import server/verbs { Verbs }
import ./access
import ./capacity
import ./checked_text { check_text, CheckedText }
import ./copies { tracing_notice }
import ./correcting { Correction }
import ./paging { PageQuery }
import ./request_limits { book_sized }
import ./state { database, Manuscript, State, Title }
import ./templates { Spot, Template }

pub fn add_routes(edit router: http.Router<Text>) {
  router.with(book_sized, group => {
    group.write("POST /prizes/:prize/manuscripts", upload)
    group.write("POST /prizes/:prize/manuscripts/:id/correct", correct)
  })

  router.read("GET /prizes/:prize/manuscripts", list)
  router.write("POST /prizes/:prize/manuscripts/:id/withdraw", withdraw)
}

data Upload is Json { title: Title, opening: Text, spots: List<Spot> }

data ManuscriptView is Json { id: Text, title: Text, uploaded_at: Moment, is_withdrawn: Bool }
data ManuscriptPage is Json { notice: Text, manuscripts: List<ManuscriptView>, next: Text? }

fn view(id: Str, manuscript: Manuscript) -> ManuscriptView {
  Manuscript { title, uploaded_at, is_withdrawn, .. } = manuscript
  ManuscriptView { id, title, uploaded_at, is_withdrawn }
}

fn upload(caller: SignedIn<Text>, request: Request, prize: Str, body: Later<Upload>) -> Response {
  capacity.in_turn(() => save_upload(caller, request, prize, body.read()))
}

fn save_upload(caller: SignedIn<Text>, request: Request, prize: Str, new: Upload) -> Response {
  text = request.compute(() => check_text(Template { opening: new.opening, spots: new.spots }))
  room = capacity.for_books()

  database.write(request, caller, (state, tx) => {
    access.viewer_for(state, tx.user_id, prize).permit(:upload)
    taken = state.memory_for_books()
    id = tx.new_id()
    manuscript = Manuscript {
      title: new.title,
      publisher: tx.user_id,
      spot_count: text.spot_count,
      uploaded_at: tx.now,
    }

    state.manuscripts.insert((prize, id), Private(prize, manuscript))
    state.templates.insert((prize, id), Private(prize, text.clear_template()))
    capacity.check(room, taken, state.memory_for_books())
    Created(view(id, manuscript)).respond()
  })
}

fn list(caller: SignedIn<Text>, request: Request, prize: Str, query: PageQuery) -> ManuscriptPage {
  database.read(request, state => {
    viewer = access.viewer_for(state, caller.id, prize)
    page = state.manuscripts.all().under(prize).page(query.from, query.limit, ((_, id), stored) => {
      view(id, try viewer.read_manuscript(stored))
    })

    ManuscriptPage { notice: tracing_notice, manuscripts: page.items, next: page.next }
  })
}

fn correct(
  caller: SignedIn<Text>,
  request: Request,
  prize: Str,
  id: Str,
  body: Later<Correction>,
) -> Response {
  claim before save_correction(by, _, in_prize, book, asked) {
    by.id == caller.id
      and in_prize == prize
      and book == id
      and Later<Correction>.read returned asked
  }

  capacity.in_turn(() => save_correction(caller, request, prize, id, body.read()))
}

// If another correction is saved while this one is being checked, it starts again from that text.
fn save_correction(
  caller: SignedIn<Text>,
  request: Request,
  prize: Str,
  id: Str,
  correction: Correction,
) -> Response {
  claim before draft_for(_, member, in_prize, book, asked) {
    member == caller.id and in_prize == prize and book == id and asked == correction
  }

  room = capacity.for_books()
  loop {
    draft = database.read(
      request,
      state => draft_for(state, caller.id, prize, id, correction),
    ) catch e {
      // This may be a repeat of a correction that was made, which only a write can tell.
      return database.write(request, caller, (_, _) => fail e)
    }

    response = database.write(request, caller, (state, tx) => {
      taken = state.memory_for_books()
      if save_draft(edit state, tx, prize, id, draft) {
        capacity.check(room, taken, state.memory_for_books())
        return http.empty(204)
      }

      tx.rollback()  // so that this request may write again
      http.empty(outdated)
    })

    if response.status != outdated { return response }
  }
}

// The status of a try that another correction overtook. It's never sent.
const outdated: u16 = 412

// Like an upload, a correction is checked before the change that saves it.
pub type Draft { original: Frozen<Template>, corrected: CheckedText }
  claim @corrected.template.has_variants_of(@original)

pub fn draft_for(state: State, member: Str, prize: Str, id: Str, correction: Correction) -> Draft {
  claim if succeeds { correction.turns(result.original, result.corrected.template) }
  claim if succeeds { result.corrected.template.byte_count() <= 4 << 20 }

  original = access.viewer_for(state, member, prize).text_to_correct(state, id)
  corrected = correction.apply(original) catch mismatch {
    fail match mismatch {
      :not_found => error.conflict("the fixed text doesn't have that", code: "text_not_found")
      :repeated => error.conflict("the fixed text has that more than once", code: "text_repeated")
    }
  }

  Draft { original, corrected: check_text(corrected) }
}

// Returns false if the book's text has changed since the draft was made.
pub fn save_draft(edit state: State, tx: Tx, prize: Str, id: Str, draft: Draft) -> Bool {
  claim if succeeds and result {
    (old state).saved_text(prize, id) == draft.original
      and state.saved_text(prize, id) == draft.corrected.template
  } else {
    identical(state, old state)
  }

  // No other book changes, and nothing else about this one.
  claim identical(state, State { ..old state, templates: state.templates })
  claim every key: (Text, Text) {
    if key.0 != prize or key.1 != id {
      identical(state.templates.row(key), (old state).templates.row(key))
    }
  }

  text = access.viewer_for(state, tx.user_id, prize).text_to_correct(state, id)
  if text != draft.original { return false }
  if text == draft.corrected.template { return true }

  // A judge's copy is assembled from this text for each download and each trace.
  if state.loans.count_under((prize, id)) > 0 {
    fail error.conflict(
      "a judge has borrowed this book, and their copy can't change",
      code: "already_borrowed",
    )
  }

  state.templates.put((prize, id), Private(prize, draft.corrected.clear_template()))
  true
}

// Ends the judges' access. The text and the loans are kept, since a leak may surface later.
fn withdraw(caller: SignedIn<Text>, request: Request, prize: Str, id: Str) -> Response {
  database.write(request, caller, (state, tx) => {
    var manuscript = access.manuscript_to_withdraw(state, tx.user_id, prize, id)
    if not manuscript.is_withdrawn {
      tx.allow_when_full()  // Only the first time, so that repeats can't use up the reserve.
      manuscript.is_withdrawn = true
      state.manuscripts.put((prize, id), Private(prize, manuscript))
    }

    http.empty(204)
  })
}
