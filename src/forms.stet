// The routes for forms and their versions.
import error
import json { Json }
import server/http { Created, Reply, Request, Response }
import server/verbs { Verbs }
import ./access { Lead }
import ./design { Design, Flaw }
import ./state { database, Version }

pub fn add_routes(edit router: http.Router<Text>) { router.write("POST /forms", create) }

data FormResponse is Json { id: Text, version: Int, adopted_at: Moment, design: Design }

fn form_response(id: Str, number: Int, version: Version) -> FormResponse {
  FormResponse { id, version: number, adopted_at: version.adopted_at, design: version.design }
}

// The 400 for a flaw in a request's body.
pub fn refusal(flaw: Flaw) -> error.Error {
  error.with_field(error.bad_request("{flaw.reason}"), flaw.field)
}

fn create(caller: Lead, request: Request, design: Design) -> Response {
  design.check() catch Flaw(flaw) { fail refusal(flaw) }
  database.write(request, caller, (state, tx) => {
    id = tx.new_id()
    version = Version { design, adopted_by: tx.user_id, adopted_at: tx.now }
    state.versions.insert((id, 1), version)
    Created(form_response(id, 1, version)).respond()
  })
}
