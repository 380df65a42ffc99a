// The route by which a secretary traces a leak.
import json { Json }
import server/http { Request, SignedIn }
import server/verbs { Verbs }
import ./access
import ./manuscripts { book_sized }
import ./state { database }
import ./tracing { Excerpt, Report }

// It saves nothing, but is a POST because an excerpt may be a whole book, and mustn't be in a URL.
pub fn add_routes(edit router: http.Router<Text>) {
  router.with(
    http.Options { ..book_sized, slow: :finish },
    group => group.read("POST /prizes/:prize/manuscripts/:id/trace", investigate),
  )
}

data Leak is Json { excerpt: Excerpt }

fn investigate(
  caller: SignedIn<Text>,
  request: Request,
  prize: Str,
  id: Str,
  leak: Leak,
) -> Report {
  database.read(request, state => {
    access.viewer_for(state, caller.id, prize).investigate(state, id, leak.excerpt)
  })
}
