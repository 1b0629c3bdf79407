// The routes that show how a draft would change past scores. They save nothing.
import error
import format
import json { Json }
import server/http { Request }
import server/verbs { Verbs }
import ./access { Lead }
import ./answers
import ./followups { FollowupResponse }
import ./paging { Paging }
import ./people { Named }
import ./rescoring
import ./rubric { Range }
import ./sampling { Focus, Sample, Scope }
import ./state { database, Review, State }
import ./statement { Points }
import ./trial { Change, Rescored, Tally, Trial }

pub fn add_routes(edit router: http.Router<Text>) {
  claim before http.Router.adds(_, route, _) { route.entry is :staff and not route.writes }

  router.read("GET /forms/:form/drafts/:id/trial", summarize)
  router.read("GET /forms/:form/drafts/:id/trial/reviews", list)
}

pub fn add_row_route(edit router: http.Router<Text>) {
  claim before http.Router.adds(_, route, _) { route.entry is :staff and not route.writes }

  router.read("GET /forms/:form/drafts/:id/trial/reviews/:review_id", show)
}

fn trial_of(state: State, form: Str, id: Str) -> Trial {
  Trial(state, form, error.found(state.drafts.get((form, id))).design)
}

data PointRange is Json { low: Points, high: Points }

fn in_points(range: Range) -> PointRange {
  PointRange { low: Points.units(range.low), high: Points.units(range.high) }
}

data Totals {
  reviews: Int,
  average_before: Points?,
  average_after: PointRange?,
  rises: Int,
  falls: Int,
  same: Int,
  uncertain: Int,
  maybe_unscored: Int,
  unscored: Int,
}

Totals is Json { writes_null = true }

fn totals(tally: Tally) -> format.Flat<Totals> {
  format.Flat(Totals {
    reviews: tally.reviews,
    average_before: tally.average_before().map(score => Points.units(score)),
    average_after: tally.average_after().map(in_points),
    rises: tally.count(:rises),
    falls: tally.count(:falls),
    same: tally.count(:same),
    uncertain: tally.count(:uncertain),
    maybe_unscored: tally.count(:maybe_unscored),
    unscored: tally.unscored,
  })
}

data AgentTotals is Json { agent: Named, totals: format.Flat<Totals> }

data Summary is Json {
  totals: format.Flat<Totals>,
  unknown: Map<Text, Int>,  // For each item, how many reviews don't settle its answer.
  agents: List<AgentTotals>,
}

fn summarize(
  caller: Lead,
  request: Request,
  form: Str,
  id: Str,
  scope: Scope,
  focus: Focus,
) -> Summary {
  lead = http.caller_of_staff(caller)
  (overall, by_agent, unknown) = database.read(request, state => {
    var rescorer = trial_of(state, form, id)
    sample = Sample(lead, edit rescorer, scope, focus)
    var all = Tally(), agents = Map<Text, Tally>(), items = Map<Text, Int>()
    for row in state.reviews.all_with_key(it => it.scope, (scope.agent else "", form)) {
      stored = row.value()
      review = access.read_review(lead, stored) else panic("a lead may see every review")
      if not sample.includes(edit rescorer, row.key(), review) { continue }
      rescored = rescorer.rescore(review, rescorer.heard(row.key()))
      all.add(rescored)
      agents.get_or_insert(stored.owner, Tally()).add(rescored)
      for item in rescored.unknown { items.increment(item) }
    }

    (all, agents, items)
  })

  everyone = database.members()
  agents = by_agent.map((agent, tally) => {
    AgentTotals { agent: people.named(everyone, agent), totals: totals(tally) }
  })

  Summary { totals: totals(overall), unknown, agents: agents.sorted_by(each => each.agent.name) }
}

data Listed {
  id: Text,
  version: Int,
  agent: Text,
  call: Text,
  before: Points,
  after: PointRange?,
  change: Change?,
  unknown: List<Text>,
}

Listed is Json { writes_null = true }

fn listed(id: Str, agent: Str, review: Review, take rescored: Rescored) -> Listed {
  Listed {
    id,
    version: review.version,
    agent,
    call: review.call,
    before: Points.units(rescored.before),
    after: rescored.after.range().map(in_points),
    change: rescored.change(),
    unknown: rescored.unknown,
  }
}

data Reviews is Json { reviews: List<Listed>, next: Text? }

// The newest come first.
fn list(
  caller: Lead,
  request: Request,
  form: Str,
  id: Str,
  scope: Scope,
  focus: Focus,
  paging: Paging,
) -> Reviews {
  lead = http.caller_of_staff(caller)
  database.read(request, state => {
    var rescorer = trial_of(state, form, id)
    sample = Sample(lead, edit rescorer, scope, focus)
    rows = state.reviews.all_with_key(it => it.scope, (scope.agent else "", form)).reversed()
    page = rows.page(paging.from, paging.limit, (review_id, stored) => {
      review = access.read_review(lead, stored) else panic("a lead may see every review")
      if not sample.includes(edit rescorer, review_id, review) { return none }
      rescored = rescorer.rescore(review, rescorer.heard(review_id))
      some(listed(review_id, stored.owner, review, rescored))
    })

    Reviews { reviews: page.items, next: page.next }
  })
}

data Shown is Json {
  row: format.Flat<Listed>,
  choices: Map<Text, List<Text>>,
  followups: List<FollowupResponse>,
}

fn show(caller: Lead, request: Request, form: Str, id: Str, review_id: Str) -> Shown {
  lead = http.caller_of_staff(caller)
  (row, choices, counted) = database.read(request, state => {
    var rescorer = trial_of(state, form, id)
    stored = error.found(state.reviews.get(review_id))
    review = access.read_review(lead, stored) else panic("a lead may see every review")
    if review.form != form { fail error.not_found() }
    rescored = rescorer.rescore(review, rescorer.heard(review_id))
    row = listed(review_id, stored.owner, review, rescored)
    original = state.design(form, review.version)
    outdated = rescorer.outdated(review.version)
    choices = Map.of(row.unknown, unknown => {
      item = rescorer.redesign.find_item(unknown) else panic("an unknown item is on the draft")
      possible = rescoring.choices(original, outdated, review.answers, rescorer.redesign, item)
      (unknown, possible.map(answer => answers.name_of(rescorer.redesign, item, answer)))
    })

    counted = state.followups.all().under(review_id).to_list().filter(((_, followup)) => {
      followup.answers.any((item, given) => given.counts(item, rescorer.ways))
    })

    (row, choices, counted)
  })

  everyone = database.members()
  shown = counted.map(((key, followup)) => followups.response(everyone, key.0, key.1, followup))
  Shown { row: format.Flat(row), choices, followups: shown }
}
