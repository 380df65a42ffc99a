// The routes that upload, list and withdraw the manuscripts that publishers lend to a prize.
import json { Json }
import server/http { Created, Later, Reply, Request, Response, SignedIn }
import server/private_rows { Private }
import server/verbs { Verbs }
import ./access
import ./capacity
import ./checked_text { check_text }
import ./copies { tracing_notice }
import ./paging { PageQuery }
import ./request_limits { book_sized }
import ./state { database, Manuscript, Title }
import ./templates { Spot, Template }

pub fn add_routes(edit router: http.Router<Text>) {
  router.with(book_sized, group => group.write("POST /prizes/:prize/manuscripts", upload))
  router.read("GET /prizes/:prize/manuscripts", list)
  router.write("POST /prizes/:prize/manuscripts/:id/withdraw", withdraw)
}

data Upload is Json { title: Title, opening: Text, spots: List<Spot> }

data ManuscriptView is Json { id: Text, title: Text, uploaded_at: Moment, is_withdrawn: Bool }
data ManuscriptPage is Json { notice: Text, manuscripts: List<ManuscriptView>, next: Text? }

fn view(id: Str, manuscript: Manuscript) -> ManuscriptView {
  Manuscript { title, uploaded_at, is_withdrawn, .. } = manuscript
  ManuscriptView { id, title, uploaded_at, is_withdrawn }
}

fn upload(caller: SignedIn<Text>, request: Request, prize: Str, body: Later<Upload>) -> Response {
  capacity.in_turn(() => save_upload(caller, request, prize, body.read()))
}

fn save_upload(caller: SignedIn<Text>, request: Request, prize: Str, new: Upload) -> Response {
  text = request.compute(() => check_text(Template { opening: new.opening, spots: new.spots }))

  capacity.write_if_room(request, caller, (state, tx) => {
    access.viewer_for(state, tx.user_id, prize).permit(:upload)
    id = tx.new_id()
    manuscript = Manuscript {
      title: new.title,
      publisher: tx.user_id,
      spot_count: text.spot_count,
      uploaded_at: tx.now,
    }

    state.manuscripts.insert((prize, id), Private(prize, manuscript))
    state.templates.insert((prize, id), Private(prize, text.clear_template()))
    Created(view(id, manuscript)).respond()
  })
}

fn list(caller: SignedIn<Text>, request: Request, prize: Str, query: PageQuery) -> ManuscriptPage {
  database.read(request, state => {
    viewer = access.viewer_for(state, caller.id, prize)
    page = state.manuscripts.all().under(prize).page(query.from, query.limit, ((_, id), stored) => {
      view(id, try viewer.read_manuscript(stored))
    })

    ManuscriptPage { notice: tracing_notice, manuscripts: page.items, next: page.next }
  })
}

// Ends the judges' access. The text and the loans are kept, since a leak may surface later.
fn withdraw(caller: SignedIn<Text>, request: Request, prize: Str, id: Str) -> Response {
  database.write(request, caller, (state, tx) => {
    var manuscript = access.manuscript_to_withdraw(state, tx.user_id, prize, id)
    if not manuscript.is_withdrawn {
      tx.allow_when_full()  // Only the first time, so that repeats can't use up the reserve.
      manuscript.is_withdrawn = true
      state.manuscripts.put((prize, id), Private(prize, manuscript))
    }

    http.empty(204)
  })
}
