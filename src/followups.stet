// The routes for follow-ups, where a lead listens to a call again and answers what a trial doesn't
// know of it.
import error
import json { Json }
import server/http { Created, Reply, Request, Response }
import server/members { Members }
import server/verbs { Verbs }
import ./access { Lead }
import ./answers
import ./design { Design, Flaw }
import ./forms
import ./meaning
import ./people { Named }
import ./state { database, Followup, FollowupAnswer, Review, State }
import ./trial { Trial }

pub fn add_routes(edit router: http.Router<Text>) {
  claim before http.Router.adds(_, route, _) { route.entry is :staff }

  router.write("POST /forms/:form/drafts/:id/followups", submit)
  router.write("DELETE /followups/:id", withdraw)
}

pub data FollowupResponse {
  id: Text,
  review: Text,
  reviewer: Named,
  submitted_at: Moment,
  answers: Map<Text, Text>,
}

pub FollowupResponse is Json

pub fn response(everyone: Members, review: Str, id: Str, followup: Followup) -> FollowupResponse {
  FollowupResponse {
    id,
    review,
    reviewer: people.named(everyone, followup.reviewer),
    submitted_at: followup.submitted_at,
    answers: Map.of_pairs(followup.answers.map((item, given) => (item, given.name))),
  }
}

data NewFollowup is Json { review: Text, answers: Map<Text, Text> }

fn submit(caller: Lead, request: Request, form: Str, id: Str, new: NewFollowup) -> Response {
  database.write(request, caller, (state, tx) => {
    draft = error.found(state.drafts.get((form, id)))
    not_this_forms = Flaw { field: "review", reason: "isn't the id of a review on this form" }
    stored = state.reviews.get(new.review) else fail forms.refusal(not_this_forms)
    review = access.read_as_lead(caller, stored)
    if review.form != form { fail forms.refusal(not_this_forms) }
    if not access.may_review(tx, stored.owner) {
      fail error.forbidden("You can't follow up your own call.", code: "own_call")
    }

    var trial = Trial(state, form, draft.design)
    given = read_answers(edit trial, review, new) catch Flaw(flaw) { fail forms.refusal(flaw) }

    followup = Followup { reviewer: tx.user_id, submitted_at: tx.now, answers: given }
    followup_id = tx.new_id()
    state.followups.insert((new.review, followup_id), followup)
    Created(response(tx.members, new.review, followup_id, followup)).respond()
  })
}

fn read_answers(edit trial: Trial, review: Review, new: NewFollowup) -> Map<Text, FollowupAnswer> {
  require review.form == trial.form
  claim identical(trial.state, old trial.state) and identical(trial.redesign, old trial.redesign)
  claim if succeeds {
    every key: (Text, Text) {
      if key.0 == new.review and trial.state.followups.row(key) is some(earlier) {
        earlier.has_none_of(result)
      }
    }
  }

  // Each answer is the one that was sent, and agrees with the review and the draft's conversions.
  claim if succeeds
      and trial.state.origin(review.form, review.version) is some(origin)
      and meaning.is_usable(origin.design)
      and meaning.fills_in(origin.design, review.answers) {
    every id, given in result {
      new.answers.get(id) == given.name
        and trial.redesign.find_item(id) is some(item)
        and meaning.is_called(trial.redesign, item, given.answer, given.name)
        and meaning.is_offered(trial.redesign, item, given.answer)
        and meaning.agrees_with(origin, review.answers, trial.redesign, item, given.answer)
    }
  }

  if new.answers.is_empty() { fail Flaw { field: "answers", reason: "can't be empty" } }

  heard = trial.heard(new.review)
  var given = Map<Text, FollowupAnswer>()
  for id, name in new.answers {
    invariant every done, each in given { each.counts(done, trial.ways) and not heard.has(done) }
    invariant if trial.state.origin(review.form, review.version) is some(origin)
        and meaning.is_usable(origin.design)
        and meaning.fills_in(origin.design, review.answers) {
      every done, each in given {
        trial.redesign.find_item(done) is some(item)
          and meaning.is_offered(trial.redesign, item, each.answer)
          and meaning.agrees_with(origin, review.answers, trial.redesign, item, each.answer)
      }
    }

    field = "answers.{id}"
    item = copy (trial.redesign.find_item(id)
      else fail Flaw { field, reason: "isn't an item of the draft" })
    choices = trial.choices(review, item)
    if choices.size == 1 or heard.has(id) {
      fail error.with_field(error.conflict("is already settled", code: "settled"), field)
    }

    answer = choices.first_where(choice => answers.name_of(trial.redesign, item, choice) == name)
      else fail Flaw { field, reason: "isn't an answer that this call could have had" }
    given[id] = FollowupAnswer { name, answer, way: trial.ways[id] }
  }

  given
}

// A follow-up can't be edited. To correct one, withdraw it and submit another.
fn withdraw(caller: Lead, request: Request, id: Str) -> Response {
  database.write(request, caller, (state, tx) => {
    (key, followup) = error.found(state.followups.find(it => it.id, id))
    agent = state.reviews.get(key.0)?.owner else panic("a follow-up goes with its review")
    if not access.may_withdraw(tx, agent, followup.reviewer) {
      fail error.forbidden("Only its reviewer or a manager may, and never its agent.")
    }

    state.followups.remove(key)
    http.empty(204)
  })
}
