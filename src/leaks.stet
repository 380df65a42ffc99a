// The routes by which a secretary traces or examines a leak.
import json { Json }
import server/http { Request, SignedIn }
import server/verbs { Verbs }
import ./access
import ./examining { Examination }
import ./request_limits { prize_sized }
import ./state { database, State }
import ./tracing { Excerpt, Report }

// They save nothing, but are POSTs because an excerpt may be a whole book, and mustn't be in a URL.
pub fn add_routes(edit router: http.Router<Text>) {
  // They all have the same limits, so none stops a trace where an examination would answer.
  claim before http.Router.with(_, options, _) { options == prize_sized }

  router.with(prize_sized, group => {
    group.read("POST /prizes/:prize/trace", trace_leak)
    group.read("POST /prizes/:prize/manuscripts/:id/trace", trace_leak_at_book)
    group.read("POST /prizes/:prize/examine", examine)
  })
}

data Leak is Json { excerpt: Excerpt }

fn trace_leak(caller: SignedIn<Text>, request: Request, prize: Str, leak: Leak) -> Report {
  claim before report_for(_, member, in_prize, book, excerpt) {
    member == caller.id and in_prize == prize and book is none and excerpt == leak.excerpt
  }

  database.read(request, state => report_for(state, caller.id, prize, none, leak.excerpt))
}

// A book's address gives the same report as its prize's.
fn trace_leak_at_book(
  caller: SignedIn<Text>,
  request: Request,
  prize: Str,
  id: Str,
  leak: Leak,
) -> Report {
  claim before report_for(_, member, in_prize, book, excerpt) {
    member == caller.id and in_prize == prize and book == id and excerpt == leak.excerpt
  }

  database.read(request, state => report_for(state, caller.id, prize, id, leak.excerpt))
}

pub fn report_for(state: State, member: Str, prize: Str, id: Str?, excerpt: Excerpt) -> Report {
  access.viewer_for(state, member, prize).trace_leak(state, id, excerpt)
}

fn examine(caller: SignedIn<Text>, request: Request, prize: Str, leak: Leak) -> Examination {
  claim before examination_for(_, member, in_prize, excerpt) {
    member == caller.id and in_prize == prize and excerpt == leak.excerpt
  }

  database.read(request, state => examination_for(state, caller.id, prize, leak.excerpt))
}

pub fn examination_for(state: State, member: Str, prize: Str, excerpt: Excerpt) -> Examination {
  access.viewer_for(state, member, prize).examine(state, excerpt)
}
