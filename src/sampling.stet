// Which of a form's reviews a trial is of. By default, it's all of them.
import server/http { SignedIn }
import ./access
import ./design { Name }
import ./state { Review }
import ./trial { Trial }

pub data Scope { agent: Name?, version: Int? }
pub Scope is http.Query

pub type Only = open | followed_up
pub type Quota = Int where it >= 1

// This is apart from `Scope`, where an empty value filters nothing, because here it's refused.
pub data Focus { only: Only?, per_agent: Quota? }
pub Focus is http.Query { null_is_none = false }

pub type Sample {
  version: Int?,
  only: Only?,
  newest: Set<Text>? = none,  // With `per_agent`, the ids of all the reviews that are kept.
}

pub fn Sample.new(
  lead: SignedIn<Text>,
  edit rescorer: Trial,
  scope: Scope,
  focus: Focus,
) -> Sample {
  sample = Sample { version: scope.version, only: focus.only }
  quota = focus.per_agent else return sample
  var newest = Set<Text>(), kept = Map<Text, Int>()
  key = (scope.agent else "", rescorer.form)
  for row in rescorer.state.reviews.all_with_key(it => it.scope, key).reversed() {
    stored = row.value()
    if kept.get(stored.owner) == quota { continue }
    review = access.read_review(lead, stored) else panic("a lead may see every review")
    if not sample.includes(edit rescorer, row.key(), review) { continue }
    kept.increment(stored.owner)
    newest.add(row.key())
  }

  Sample { ..sample, newest }
}

// The review has to be of the scope's agent, if it has one.
pub fn Sample.includes(self, edit rescorer: Trial, id: Str, review: Review) -> Bool {
  if @newest is some(ids) { return ids.has(id) }
  if @version is some(version) and version != review.version { return false }
  match @only {
    some(:open) => not rescorer.rescore(review, rescorer.heard(id)).unknown.is_empty()
    some(:followed_up) => not rescorer.heard(id).is_empty()
    none => true
  }
}
