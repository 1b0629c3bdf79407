// The routes for redesigns that haven't been adopted. A draft can't be edited, so the one that's
// adopted is always the one that was tried.
import error
import json { Json }
import server/http { Created, Reply, Request, Response }
import server/verbs { Verbs }
import ./access { Lead }
import ./conversions { NormalForm }
import ./design { Design, Flaw, Scale }
import ./forms
import ./paging { Paging }
import ./state { database, Draft, State }

pub fn add_routes(edit router: http.Router<Text>) {
  router.write("POST /forms/:form/drafts", create)
  router.read("GET /forms/:form/drafts", list)
  router.read("GET /forms/:form/drafts/:id", show)
  router.write("DELETE /forms/:form/drafts/:id", discard)
  router.write("POST /forms/:form/drafts/:id/adopt", adopt)
}

data DraftResponse is Json { id: Text, replaces: Int, created_at: Moment, design: Design }

fn response(id: Str, draft: Draft) -> DraftResponse {
  DraftResponse { id, replaces: draft.replaces, created_at: draft.created_at, design: draft.design }
}

fn create(caller: Lead, request: Request, form: Str, design: Design) -> Response {
  checked = forms.check(design)
  database.write(request, caller, (state, tx) => {
    id = tx.new_id()
    replaces = error.found(state.current_version(form))
    if stray_conversion(state, form, replaces, checked.design) is some(field) {
      reason: Literal = "must name exactly the levels of a scale in some version of this form"
      fail forms.refusal(Flaw { field, reason })
    }

    draft = Draft { design: checked.design, replaces, created_at: tx.now }
    state.drafts.insert((form, id), draft)
    Created(response(id, draft)).respond()
  })
}

// The field of the draft's first conversion that no review could ever use. One that the version in
// use has is let through, so that it can always be copied.
fn stray_conversion(state: State, form: Str, in_use: Int, draft: Design) -> Text? {
  if draft.scales.all(scale => scale.converts.is_empty()) { return none }

  copied = Set.of(state.design(form, in_use).scales.flat_map(normal_forms))
  var strays = List<(Text, List<Text>)>()
  for at, scale in draft.scales {
    for position, conversion in normal_forms(scale) {
      if copied.has(conversion) { continue }
      old_names = conversion.map(((old_name, _)) => old_name)
      strays.push(("scales[{at}].converts[{position}]", old_names))
    }
  }

  for row in state.versions.all().under(form).reversed() {
    if strays.is_empty() { break }
    scales = Set.of(row.value().design.scales.map(scale => scale.names().sorted()))
    strays.retain(((_, names)) => not scales.has(names))
  }

  strays.first()?.0
}

// The levels are sorted, since a conversion may be copied to a scale that has them in another
// order.
fn normal_forms(scale: Scale) -> List<NormalForm> {
  levels = scale.levels.sorted_by(level => level.name)
  scale.converts.map(each => conversions.normal_form(each, levels))
}

data Listed is Json { id: Text, title: Text, replaces: Int, created_at: Moment }
data Drafts is Json { drafts: List<Listed>, next: Text? }

fn list(_: Lead, request: Request, form: Str, paging: Paging) -> Drafts {
  database.read(request, state => {
    _ = error.found(state.current_version(form))
    page = state.drafts.all().under(form).page(paging.from, paging.limit, ((_, id), draft) => {
      Listed {
        id,
        title: draft.design.title,
        replaces: draft.replaces,
        created_at: draft.created_at,
      }
    })

    Drafts { drafts: page.items, next: page.next }
  })
}

fn show(_: Lead, form: Str, id: Str) -> DraftResponse {
  response(id, error.found(database.state().drafts.get((form, id))))
}

fn discard(caller: Lead, request: Request, form: Str, id: Str) -> Response {
  database.write(request, caller, (state, _) => {
    if not state.drafts.has((form, id)) { fail error.not_found() }
    state.drafts.remove((form, id))
    http.empty(204)
  })
}

fn adopt(caller: Lead, request: Request, form: Str, id: Str) -> Response {
  database.write(request, caller, (state, tx) => {
    draft = error.found(state.drafts.get((form, id)))

    // Otherwise this would undo someone else's redesign, which its author may never have seen.
    if state.current_version(form) != draft.replaces {
      fail error.conflict("Another draft has been adopted since this was made.", code: "outdated")
    }

    state.drafts.remove((form, id))
    forms.adopt(edit state, tx, form, draft.design)
  })
}
