// The routes for whole cue sheets.
import json { Json }
import server/http { Created, Reply, Request, Response, SignedIn }
import server/private_rows { Private }
import server/verbs { Verbs }
import ./state { database, Sheet, Title }

pub fn add_routes(edit router: http.Router<Text>) { router.write("POST /sheets", create) }

data NewSheet is Json { title: Title }
data SheetSummary is Json { id: Text, title: Text }

fn create(caller: SignedIn<Text>, request: Request, new: NewSheet) -> Response {
  database.write(request, caller, (state, tx) => {
    id = tx.new_id()
    state.sheets.insert(id, Private(id, Sheet { title: new.title }))
    Created(SheetSummary { id, title: new.title }).respond()
  })
}
