// The routes for whole cue sheets.
import json { Json }
import server/http { Created, Reply, Request, Response, SignedIn }
import server/verbs { Verbs }
import ./access
import ./state { database, Role, Title }
import ./strict { NoBody, NoQuery }

pub fn add_routes(edit router: http.Router<Text>) {
  router.read("GET /sheets", list)
  router.write("POST /sheets", create)
  router.write("DELETE /sheets/:sheet_id", delete)
}

type PageSize = Int where 1 <= it <= 200
data Page is http.Query { from: Text = "", limit: PageSize = 50 }
data SheetSummary is Json { id: Text, title: Text, role: Role }
data SheetList is Json { sheets: List<SheetSummary>, next: Text? }

fn list(caller: SignedIn<Text>, request: Request, wanted: Page) -> SheetList {
  database.read(request, state => {
    places = state.crew.all_with_key(it => it.member, caller.id)
    page = places.page(wanted.from, wanted.limit, ((id, _), role) => {
      SheetSummary { id, title: access.admit(state, caller, id, :view).sheet(state).title, role }
    })

    SheetList { sheets: page.items, next: page.next }
  })
}

data NewSheet is Json { title: Title }

fn create(caller: SignedIn<Text>, request: Request, _: NoQuery, new: NewSheet) -> Response {
  database.write(request, caller, (state, tx) => {
    id = tx.new_id()
    state.add_sheet(id, new.title, tx.user_id)
    Created(SheetSummary { id, title: new.title, role: :designer }).respond()
  })
}

fn delete(
  caller: SignedIn<Text>,
  request: Request,
  sheet_id: Str,
  _: NoQuery,
  _: NoBody,
) -> Response {
  database.write(request, caller, (state, tx) => {
    viewer = access.admit_writer(state, tx, sheet_id, :manage)
    state.remove_sheet(viewer.sheet_id())
    http.empty(204)
  })
}
