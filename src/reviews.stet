// The routes for reviews of calls.
import error
import format
import json { Json }
import server/http { Created, Reply, Request, Response, SignedIn }
import server/members { Members }
import server/private_rows { Private }
import server/saved_state { Tx }
import server/verbs { Verbs }
import ./access { Lead }
import ./answers
import ./design { Flaw, Name, Title }
import ./forms
import ./grading
import ./meaning
import ./paging { Paging }
import ./people { Named }
import ./state { Comment, contents, database, Followup, Review, State }
import ./statement { Points, Statement }

pub fn add_routes(edit router: http.Router<Text>) {
  router.write("POST /reviews", submit)
  router.read("GET /reviews", list)
  router.read("GET /reviews/:id", show)
  router.write("DELETE /reviews/:id", withdraw)
}

data Heading is Json {
  id: Text,
  form: Text,
  version: Int,
  agent: Named,
  reviewer: Named,
  call: Text,
  submitted_at: Moment,
}

fn heading(everyone: Members, id: Str, agent: Str, review: Review) -> Heading {
  Heading {
    id,
    form: review.form,
    version: review.version,
    agent: people.named(everyone, agent),
    reviewer: people.named(everyone, review.reviewer),
    call: review.call,
    submitted_at: review.submitted_at,
  }
}

data ReviewResponse is Json {
  heading: format.Flat<Heading>,
  comment: Text,
  statement: format.Flat<Statement>,
}

fn response(
  state: State,
  everyone: Members,
  id: Str,
  agent: Str,
  review: Review,
) -> ReviewResponse {
  claim state.versions.row((review.form, review.version)) is some(version)
    and result.statement.value.shows(version.design, review.answers, review.card)
  claim if state.vouches_for(review) { result.statement.value.is_fair() }

  design = state.design(review.form, review.version)
  ReviewResponse {
    heading: format.Flat(heading(everyone, id, agent, review)),
    comment: review.comment,
    statement: format.Flat(Statement(design, review.answers, review.card)),
  }
}

data NewReview is Json {
  form: Text,
  version: Int,  // The one that the lead filled in. Only a correction's needn't be the one in use.
  agent: Text,
  call: Title,
  comment: Comment = "",
  answers: Map<Text, Text>,
  replaces: Text? = none,  // The review that this corrects.
}

fn submit(caller: Lead, request: Request, new: NewReview) -> Response {
  database.write(request, caller, (state, tx) => {
    id = tx.new_id()
    review = save(edit state, tx, caller, id, new)
    Created(response(state, tx.members, id, new.agent, review)).respond()
  })
}

fn save(edit state: State, tx: Tx, caller: Lead, id: Str, new: NewReview) -> Review {
  // A correction either replaces its review or changes nothing.
  claim if fails { identical(state, old state) }
  claim if succeeds {
    state.reviews.row(id) is some(added)
      and added.owner == new.agent
      and identical(contents(added), some(result))
  }

  claim if succeeds and new.replaces is some(corrected) {
    (old state).reviews.row(corrected) is some(stored)
      and stored.owner == new.agent
      and contents(stored) is some(was)
      and was.form == result.form
      and was.version == result.version
      and state.reviews.row(corrected) is none
  }

  claim every other: Text {
    other == id
      or other == new.replaces
      or identical(state.reviews.row(other), (old state).reviews.row(other))
  }

  corrected = new.replaces else {
    check_fresh(state, tx, new)
    return add(edit state, tx, id, new)
  }

  check_correction(state, tx, caller, corrected, new)
  review = add(edit state, tx, id, new)
  state.remove_review(corrected)
  review
}

// A review that isn't a correction has to be of someone else's call, and on the version in use.
fn check_fresh(state: State, tx: Tx, new: NewReview) {
  _ = error.check_field("agent", tx.members.get(new.agent), "isn't anyone's id")
  if not access.may_review(tx, new.agent) {
    fail error.forbidden("You can't review your own call.", code: "own_call")
  }

  current = error.check_field("form", state.current_version(new.form), "isn't a form's id")
  if new.version != current {
    fail error.conflict("The form is at version {current}.", code: "other_version")
  }
}

// A correction has to match a review that its sender may withdraw.
fn check_correction(state: State, tx: Tx, caller: Lead, corrected: Str, new: NewReview) {
  (agent, review) = find_to_withdraw(state, tx, caller, corrected)
  reason: Literal = "isn't that of the review that this replaces"
  if new.form != review.form { fail forms.refusal(Flaw { field: "form", reason }) }
  if new.version != review.version { fail forms.refusal(Flaw { field: "version", reason }) }
  if new.agent != agent { fail forms.refusal(Flaw { field: "agent", reason }) }
}

fn add(edit state: State, tx: Tx, id: Str, new: NewReview) -> Review {
  review = graded(state, tx, new)
  state.reviews.insert(id, Private(new.agent, review))
  review
}

fn graded(state: State, tx: Tx, new: NewReview) -> Review {
  claim if succeeds {
    result.form == new.form
      and result.version == new.version
      and state.versions.row((new.form, new.version)) is some(version)
      and meaning.is_written_as(version.design, result.answers, new.answers)
  }

  design = state.design(new.form, new.version)
  given = answers.read(design, new.answers) catch Flaw(flaw) { fail forms.refusal(flaw) }
  card = grading.grade(design, given)
    else fail error.bad_request("Nothing that's scored applies.", code: "nothing_applies")
  Review {
    form: new.form,
    version: new.version,
    reviewer: tx.user_id,
    call: new.call,
    comment: new.comment,
    submitted_at: tx.now,
    answers: given,
    card,
  }
}

fn show(caller: SignedIn<Text>, id: Str) -> ReviewResponse {
  state = database.state()
  error.found(visible(state, database.members(), caller, id))
}

// Another agent's review is none, as if it didn't exist.
fn visible(state: State, everyone: Members, caller: SignedIn<Text>, id: Str) -> ReviewResponse? {
  stored = try state.reviews.get(id)
  response(state, everyone, id, stored.owner, try access.read_review(caller, stored))
}

// Adding, replacing or removing another agent's review makes no difference to what `show` finds,
// whichever id is asked for. Nothing calls this.
pub fn another_agents_review_is_hidden(
  edit state: State,
  everyone: Members,
  caller: SignedIn<Text>,
  asked_for: Str,
  id: Str,
  replacement: Private<Review>?,
) -> ProofOnly<Bool> fails nothing {
  claim result

  is_own = state.reviews.get(id)?.owner == caller.id or replacement?.owner == caller.id
  if caller.role != access.rank(:agent) or is_own { return proof_only(true) }
  before = visible(state, everyone, caller, asked_for)
  if replacement is some(row) { state.reviews.put(id, row) } else { state.reviews.remove(id) }
  after = visible(state, everyone, caller, asked_for)
  proof_only(identical(before, after))
}

// Nor does adding, replacing or removing any follow-up, whoever is asking. Nothing calls this.
pub fn a_followup_changes_no_review(
  edit state: State,
  everyone: Members,
  caller: SignedIn<Text>,
  asked_for: Str,
  key: (Text, Text),
  replacement: Followup?,
) -> ProofOnly<Bool> fails nothing {
  claim result

  before = visible(state, everyone, caller, asked_for)
  if replacement is some(row) { state.followups.put(key, row) } else { state.followups.remove(key) }
  after = visible(state, everyone, caller, asked_for)
  proof_only(identical(before, after))
}

data Search is http.Query { agent: Name?, form: Name?, paging: format.Flat<Paging> }
data Listed is Json { heading: format.Flat<Heading>, score: Points }
data Reviews is Json { reviews: List<Listed>, next: Text? }

// The newest come first.
fn list(caller: SignedIn<Text>, search: Search) -> Reviews {
  state = database.state()
  everyone = database.members()
  scope = (access.agent_to_list(caller, search.agent) else "", search.form else "")
  rows = state.reviews.all_with_key(it => it.scope, scope).reversed()
  paging = search.paging.value
  page = rows.page(paging.from, paging.limit, (id, stored) => {
    review = try access.read_review(caller, stored)
    Listed {
      heading: format.Flat(heading(everyone, id, stored.owner, review)),
      score: Points.units(review.card.score),
    }
  })

  Reviews { reviews: page.items, next: page.next }
}

fn withdraw(caller: Lead, request: Request, id: Str) -> Response {
  database.write(request, caller, (state, tx) => {
    _ = find_to_withdraw(state, tx, caller, id)
    state.remove_review(id)
    http.empty(204)
  })
}

// Returns the review and its agent, or fails if the caller may not withdraw it.
fn find_to_withdraw(state: State, tx: Tx, caller: Lead, id: Str) -> (Text, Review) {
  stored = error.found(state.reviews.get(id))
  review = access.read_as_lead(caller, stored)
  if not access.may_withdraw(tx, stored.owner, review.reviewer) {
    fail error.forbidden("Only its reviewer or a manager may, and never its agent.")
  }

  (stored.owner, review)
}
