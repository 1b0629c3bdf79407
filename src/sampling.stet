// Which of a form's reviews a trial is of, and the walk over them. By default, it's all of them.
import server/http
import server/private_rows { Private }
import server/store
import ./access { Lead }
import ./design { Name }
import ./paging { Paging }
import ./state { Review }
import ./trial { Rescored, Trial }

pub data Scope { agent: Name?, version: Int? }
pub Scope is http.Query

pub type Only = open | followed_up
pub type Quota = Int where it >= 1

// This is apart from `Scope`, where an empty value filters nothing, because here it's refused.
pub data Focus { only: Only?, per_agent: Quota? }
pub Focus is http.Query { null_is_none = false }

// A review that's in a sample, and what the trial makes of it.
pub data Tried { id: Str, agent: Str, review: read Review, rescored: Rescored }

pub type Sample {
  lead: Lead,
  trial: Trial,
  scope: Scope,
  only: Only?,
  newest: Set<Text>? = none,  // With `per_agent`, the ids of all the reviews that are kept.
}

pub fn Sample.new(lead: Lead, take trial: Trial, scope: Scope, focus: Focus) -> Sample {
  var sample = Sample { lead, trial, scope, only: focus.only }
  if focus.per_agent is some(quota) { sample.keep_newest(quota) }
  sample
}

fn Sample.keep_newest(edit self, quota: Quota) {
  var newest = Set<Text>(), kept = Map<Text, Int>()
  for row in @rows().reversed() {
    row.read(stored => {
      if kept.get(stored.owner) != quota and @includes(row.key(), stored) {
        kept.increment(stored.owner)
        newest.add(row.key())
      }
    })
  }

  @newest = newest
}

// The oldest come first.
pub fn Sample.try_each(edit self, visit: fn(Tried)) {
  for row in @rows() {
    row.read(stored => {
      if @try_review(row.key(), stored) is some(tried) { visit(tried) }
    })
  }
}

// The newest come first.
pub fn Sample.try_page<T: Owned>(
  edit self,
  paging: Paging,
  to_item: fn(take Tried) -> T,
) -> store.Page<T> {
  @rows()
    .reversed()
    .page(paging.from, paging.limit, (id, stored) => { some(to_item(try @try_review(id, stored))) })
}

type Rows = store.Iter<Text, Private<Review>, store.InMemory, store.ByIndex<Text>>

// The form's reviews, or just those of the scope's agent. With `edit self`, they borrow from the
// state and not from the sample, which changes as it walks them.
fn Sample.rows(edit self) -> Rows {
  @trial.state.reviews.all_with_key(it => it.scope, (@scope.agent else "", @trial.form))
}

// Returns none for one of those rows that the sample leaves out.
fn Sample.try_review(edit self, id: Str, stored: Private<Review>) -> Tried? {
  from id, stored

  if not @includes(id, stored) { return none }
  review = access.read_as_lead(@lead, stored)
  Tried { id, agent: stored.owner, review, rescored: @trial.rescore(review, @trial.heard(id)) }
}

fn Sample.includes(edit self, id: Str, stored: Private<Review>) -> Bool {
  if @newest is some(ids) { return ids.has(id) }
  review = access.read_as_lead(@lead, stored)
  if @scope.version is some(version) and version != review.version { return false }
  match @only {
    some(:open) => not @trial.rescore(review, @trial.heard(id)).unknown.is_empty()
    some(:followed_up) => not @trial.heard(id).is_empty()
    none => true
  }
}
