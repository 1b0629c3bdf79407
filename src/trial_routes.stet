// The routes that show how a draft would change past scores. They save nothing.
import error
import format
import json { Json }
import server/http { Request }
import server/verbs { Verbs }
import ./access { Lead }
import ./followups { FollowupResponse }
import ./paging { Paging }
import ./people { Named }
import ./rubric { Range }
import ./sampling { Focus, Sample, Scope, Tried }
import ./state { database, Review, State }
import ./statement { Points }
import ./trial { Change, Rescored, Tally, Trial }

pub fn add_routes(edit router: http.Router<Text>) {
  claim before http.Router.adds(_, route, _) { route.entry is :staff and not route.writes }

  router.read("GET /forms/:form/drafts/:id/trial", summarize)
  router.read("GET /forms/:form/drafts/:id/trial/reviews", list)
}

pub fn add_row_route(edit router: http.Router<Text>) {
  claim before http.Router.adds(_, route, _) { route.entry is :staff and not route.writes }

  router.read("GET /forms/:form/drafts/:id/trial/reviews/:review_id", show)
}

fn trial_of(state: State, form: Str, id: Str) -> Trial {
  Trial(state, form, error.found(state.drafts.get((form, id))).design)
}

data PointRange is Json { low: Points, high: Points }

fn in_points(range: Range) -> PointRange {
  PointRange { low: Points.units(range.low), high: Points.units(range.high) }
}

data Totals {
  reviews: Int,
  average_before: Points?,
  average_after: PointRange?,
  rises: Int,
  falls: Int,
  same: Int,
  uncertain: Int,
  maybe_unscored: Int,
  unscored: Int,
}

Totals is Json { writes_null = true }

fn totals(tally: Tally) -> format.Flat<Totals> {
  format.Flat(Totals {
    reviews: tally.reviews,
    average_before: tally.average_before().map(score => Points.units(score)),
    average_after: tally.average_after().map(in_points),
    rises: tally.count(:rises),
    falls: tally.count(:falls),
    same: tally.count(:same),
    uncertain: tally.count(:uncertain),
    maybe_unscored: tally.count(:maybe_unscored),
    unscored: tally.unscored,
  })
}

data AgentTotals is Json { agent: Named, totals: format.Flat<Totals> }

data Summary is Json {
  totals: format.Flat<Totals>,
  unknown: Map<Text, Int>,  // For each item, how many reviews don't settle its answer.
  agents: List<AgentTotals>,
}

fn summarize(
  lead: Lead,
  request: Request,
  form: Str,
  id: Str,
  scope: Scope,
  focus: Focus,
) -> Summary {
  (overall, by_agent, unknown) = database.read(request, state => {
    var sample = Sample(lead, trial_of(state, form, id), scope, focus)
    var all = Tally(), agents = Map<Text, Tally>(), items = Map<Text, Int>()
    sample.try_each(tried => {
      all.add(tried.rescored)
      agents.get_or_insert(tried.agent, Tally()).add(tried.rescored)
      for item in tried.rescored.unknown { items.increment(item) }
    })

    (all, agents, items)
  })

  everyone = database.members()
  agents = by_agent.map((agent, tally) => {
    AgentTotals { agent: people.named(everyone, agent), totals: totals(tally) }
  })

  Summary { totals: totals(overall), unknown, agents: agents.sorted_by(each => each.agent.name) }
}

data Listed {
  id: Text,
  version: Int,
  agent: Text,
  call: Text,
  before: Points,
  after: PointRange?,
  change: Change?,
  unknown: List<Text>,
}

Listed is Json { writes_null = true }

fn listed(take tried: Tried) -> Listed {
  Tried { id, agent, review, rescored } = take tried
  Listed {
    id,
    version: review.version,
    agent,
    call: review.call,
    before: Points.units(rescored.before),
    after: rescored.after.range().map(in_points),
    change: rescored.change(),
    unknown: rescored.unknown,
  }
}

data Reviews is Json { reviews: List<Listed>, next: Text? }

// The newest come first.
fn list(
  lead: Lead,
  request: Request,
  form: Str,
  id: Str,
  scope: Scope,
  focus: Focus,
  paging: Paging,
) -> Reviews {
  database.read(request, state => {
    var sample = Sample(lead, trial_of(state, form, id), scope, focus)
    page = sample.try_page(paging, listed)
    Reviews { reviews: page.items, next: page.next }
  })
}

data Shown is Json {
  row: format.Flat<Listed>,
  choices: Map<Text, List<Text>>,
  followups: List<FollowupResponse>,
}

fn show(lead: Lead, request: Request, form: Str, id: Str, review_id: Str) -> Shown {
  (row, choices, counted) = database.read(request, state => {
    var trial = trial_of(state, form, id)
    stored = error.found(state.reviews.get(review_id))
    review = access.read_as_lead(lead, stored)
    if review.form != form { fail error.not_found() }
    rescored = trial.rescore(review, trial.heard(review_id))
    row = listed(Tried { id: review_id, agent: stored.owner, review, rescored })
    choices = Map.of(row.unknown, item => (item, trial.choice_names(review, item)))
    counted = state.followups.all().under(review_id).to_list().filter(((_, followup)) => {
      followup.answers.any((item, given) => given.counts(item, trial.ways))
    })

    (row, choices, counted)
  })

  everyone = database.members()
  shown = counted.map(((key, followup)) => followups.response(everyone, key.0, key.1, followup))
  Shown { row: format.Flat(row), choices, followups: shown }
}
