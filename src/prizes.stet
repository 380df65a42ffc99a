// The routes for prizes.
import json { Json }
import server/http { Created, Reply, Request, Response, SignedIn }
import server/verbs { Verbs }
import ./state { database, Prize, Title }

pub fn add_routes(edit router: http.Router<Text>) { router.write("POST /prizes", create) }

data NewPrize is Json { name: Title }
data PrizeView is Json { id: Text, name: Text }

fn create(caller: SignedIn<Text>, request: Request, new: NewPrize) -> Response {
  database.write(request, caller, (state, tx) => {
    id = tx.new_id()
    state.prizes.insert(id, Prize { name: new.name, secretary: tx.user_id })
    Created(PrizeView { id, name: new.name }).respond()
  })
}
