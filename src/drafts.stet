// The routes for redesigns that haven't been adopted. A draft can't be edited, so the one that's
// adopted is always the one that was tried.
import error
import json { Json }
import server/http { Created, Reply, Request, Response }
import server/verbs { Verbs }
import ./access { Lead }
import ./design { Design }
import ./forms
import ./paging { Paging }
import ./state { database, Draft }

pub fn add_routes(edit router: http.Router<Text>) {
  router.write("POST /forms/:form/drafts", create)
  router.read("GET /forms/:form/drafts", list)
  router.read("GET /forms/:form/drafts/:id", show)
  router.write("DELETE /forms/:form/drafts/:id", discard)
  router.write("POST /forms/:form/drafts/:id/adopt", adopt)
}

data DraftResponse is Json { id: Text, replaces: Int, created_at: Moment, design: Design }

fn response(id: Str, draft: Draft) -> DraftResponse {
  DraftResponse { id, replaces: draft.replaces, created_at: draft.created_at, design: draft.design }
}

fn create(caller: Lead, request: Request, form: Str, design: Design) -> Response {
  checked = forms.check(design)
  database.write(request, caller, (state, tx) => {
    id = tx.new_id()
    replaces = error.found(state.current_version(form))
    draft = Draft { design: checked.design, replaces, created_at: tx.now }
    state.drafts.insert((form, id), draft)
    Created(response(id, draft)).respond()
  })
}

data Listed is Json { id: Text, title: Text, replaces: Int, created_at: Moment }
data Drafts is Json { drafts: List<Listed>, next: Text? }

fn list(_: Lead, request: Request, form: Str, paging: Paging) -> Drafts {
  database.read(request, state => {
    _ = error.found(state.current_version(form))
    page = state.drafts.all().under(form).page(paging.from, paging.limit, ((_, id), draft) => {
      Listed {
        id,
        title: draft.design.title,
        replaces: draft.replaces,
        created_at: draft.created_at,
      }
    })

    Drafts { drafts: page.items, next: page.next }
  })
}

fn show(_: Lead, form: Str, id: Str) -> DraftResponse {
  response(id, error.found(database.state().drafts.get((form, id))))
}

fn discard(caller: Lead, request: Request, form: Str, id: Str) -> Response {
  database.write(request, caller, (state, _) => {
    if not state.drafts.has((form, id)) { fail error.not_found() }
    state.drafts.remove((form, id))
    http.empty(204)
  })
}

fn adopt(caller: Lead, request: Request, form: Str, id: Str) -> Response {
  database.write(request, caller, (state, tx) => {
    draft = error.found(state.drafts.get((form, id)))

    // Otherwise this would undo someone else's redesign, which its author may never have seen.
    if state.current_version(form) != draft.replaces {
      fail error.conflict("Another draft has been adopted since this was made.", code: "outdated")
    }

    state.drafts.remove((form, id))
    forms.adopt(edit state, tx, form, draft.design)
  })
}
