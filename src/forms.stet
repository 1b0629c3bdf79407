// The routes for forms and their versions.
import error
import json { Json }
import server/http { Created, Reply, Request, Response }
import server/saved_state { Tx }
import server/verbs { Verbs }
import ./access { Lead }
import ./design { Design, Flaw }
import ./meaning
import ./paging { Paging }
import ./state { database, State, Version }

pub fn add_routes(edit router: http.Router<Text>) {
  router.write("POST /forms", create)
  router.read("GET /forms", list)
  router.read("GET /forms/:id", show)
}

data FormResponse is Json { id: Text, version: Int, adopted_at: Moment, design: Design }

fn form_response(id: Str, number: Int, version: Version) -> FormResponse {
  FormResponse { id, version: number, adopted_at: version.adopted_at, design: version.design }
}

// The 400 for a flaw in a request's body.
pub fn refusal(flaw: Flaw) -> error.Error {
  error.with_field(error.bad_request("{flaw.reason}"), flaw.field)
}

// This carries what the check found into a change, whose proof only knows the types of what it
// uses.
pub type Checked { pub readonly design: Design }
  claim meaning.is_usable(@design)

pub fn check(take design: Design) -> Checked {
  design.check() catch Flaw(flaw) { fail refusal(flaw) }
  Checked { design }
}

fn create(caller: Lead, request: Request, design: Design) -> Response {
  checked = check(design)
  database.write(request, caller, (state, tx) => {
    id = tx.new_id()
    adopt(edit state, tx, id, checked.design)
  })
}

// Makes `design` the form's next version.
pub fn adopt(edit state: State, tx: Tx, form: Str, design: Design) -> Response {
  number = state.versions.count_under(form) + 1
  version = Version { design, adopted_by: tx.user_id, adopted_at: tx.now }
  state.versions.insert((form, number), version)
  Created(form_response(form, number, version)).respond()
}

data Listed is Json { id: Text, title: Text, version: Int }
data Forms is Json { forms: List<Listed>, next: Text? }

fn list(_: Lead, request: Request, paging: Paging) -> Forms {
  database.read(request, state => {
    firsts = state.versions.all_with_key(it => it.number, 1)
    page = firsts.page(paging.from, paging.limit, ((id, _), _) => {
      version = state.current_version(id) else panic("it has a first version")
      Listed { id, title: state.design(id, version).title, version }
    })

    Forms { forms: page.items, next: page.next }
  })
}

data Wanted is http.Query { version: Int? }

fn show(_: Lead, id: Str, wanted: Wanted) -> FormResponse {
  state = database.state()
  number = error.found(wanted.version else state.current_version(id))
  form_response(id, number, error.found(state.versions.get((id, number))))
}
