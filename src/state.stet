// The stored data. The rules that every change to it has to keep are in state_rules.stet.
import server/private_rows { Private }
import server/saved_state { Tx }
import server/store
import ./access { rank }
import ./asking { Way, Ways }
import ./design { Design, Title }
import ./grading
import ./meaning { Origin, fills_in, is_card_for, is_usable }
import ./rubric { Answer, Answers, Heard }
import ./scoring { Scorecard }

part state_rules

pub data Version { design: Design, adopted_by: Text, adopted_at: Moment }

pub data VersionIndexes { number: store.Index<Int> }

pub VersionIndexes is store.Indexes<(Text, Int), Version> {
  fn add_keys(edit self, key: (Text, Int), _version: Version) { @number.add(key.1) }
}

// `replaces` is the version that was in use when the draft was made.
pub data Draft { design: Design, replaces: Int, created_at: Moment }

pub type Comment = Text where it.size <= 4_000

// The scorecard is saved, so that what an agent was shown doesn't depend on a later release.
pub data Review {
  form: Text,
  version: Int,
  reviewer: Text,
  call: Title,
  comment: Comment,
  submitted_at: Moment,
  answers: Answers,
  card: Scorecard,
}

// `scope` is an agent and a form, where "" stands for any.
pub data ReviewIndexes { scope: store.Index<(Text, Text)> }

pub ReviewIndexes is store.Indexes<Text, Private<Review>> {
  fn add_keys(edit self, _id: Text, stored: Private<Review>) {
    form = stored.read_for_index(@scope).form
    for key in [(stored.owner, form), (stored.owner, ""), ("", form), ("", "")] { @scope.add(key) }
  }
}

// `answer` and `name` are the same in every draft that asks the item this way.
pub data FollowupAnswer { name: Text, answer: Answer, way: Way }

// It doesn't name its draft, which it may outlast. The answers are by item id.
pub data Followup { reviewer: Text, submitted_at: Moment, answers: Map<Text, FollowupAnswer> }

pub data FollowupIndexes { id: store.Index<Text> }

pub FollowupIndexes is store.Indexes<(Text, Text), Followup> {
  fn add_keys(edit self, key: (Text, Text), _followup: Followup) { @id.add_unique(key.1) }
}

// Whether this answer to an item counts in a draft that asks its items in these ways.
pub fn FollowupAnswer.counts(self, item: Str, ways: Ways) -> Bool { ways.get(item) == @way }

// Whether it answers none of these items, asked in these ways.
pub fn Followup.has_none_of(self, others: Map<Text, FollowupAnswer>) -> Bool {
  every item, given in @answers { others.get(item)?.way != given.way }
}

pub data InviterIndexes { manager: store.Index<Text> }

pub InviterIndexes is store.Indexes<Text, Text> {
  fn add_keys(edit self, _invitee: Text, manager: Text) { @manager.add(manager) }
}

pub type State {
  // By form and number. A form's versions are numbered from 1, and the last is the one in use.
  pub versions: store.Table<(Text, Int), Version, store.InMemory, VersionIndexes> = store.Table(),
  pub drafts: store.Table<(Text, Text), Draft> = store.Table(),  // by form and id
  pub reviews: store.Table<Text, Private<Review>, store.InMemory, ReviewIndexes> = store.Table(),
  // By review and id.
  pub followups: store.Table<(Text, Text), Followup, store.InMemory, FollowupIndexes> =
    store.Table(),
  // For each person who has yet to join, the manager who invited them. Without one, a code is
  // stopped.
  pub inviters: store.Table<Text, Text, store.InMemory, InviterIndexes> = store.Table(),
}

pub State is store.Tables

pub const database = saved_state.Database<State>.new()

// Returns none if there's no such form.
pub fn State.current_version(self, form: Str) -> Int? {
  count = @versions.count_under(form)
  if count == 0 { none } else { count }
}

pub fn State.design(self, form: Str, version: Int) -> Design {
  @versions.get((form, version))?.design else panic("an adopted version is never removed")
}

pub fn State.remove_review(edit self, id: Str) {
  _ = @followups.remove_range(:under(id))
  @reviews.remove(id)
}

pub spec fn State.origin(self, form: Str, version: Int) -> Origin? {
  own = try @versions.row((form, version))
  Origin { design: own.design, later: @designs_after(form, version, @versions.count_under(form)) }
}

// The designs of a form's versions after this one, through the one numbered `last`.
spec fn State.designs_after(self, form: Str, version: Int, last: Int) -> [Design] {
  decreases last - version
  claim if every number in version + 1..=last { @versions.row((form, number)) is not none } {
    result.size == max(last - version, 0) and every at, design in result {
      @versions.row((form, version + 1 + at)) is some(row) and identical(row.design, design)
    }
  }

  if last <= version { return [] }
  row = @versions.row((form, last)) else return []
  @designs_after(form, version, last - 1) + [row.design]
}

// The answers of a review's follow-ups that count in a draft that asks its items in these ways.
pub fn State.heard(self, review: Str, ways: Ways) -> Heard {
  claim every key: (Text, Text) {
    if key.0 == review and @followups.row(key) is some(followup) { followup.is_in(result, ways) }
  }

  var heard: Heard = Map()
  for row in @followups.all().under(review) {
    invariant every key: (Text, Text) {
      if key.0 == review and @followups.row(key) is some(followup) {
        _rest.rows_left().has(key) or followup.is_in(heard, ways)
      }
    }

    row.value().add_to(edit heard, ways)
  }

  heard
}

fn Followup.add_to(self, edit heard: Heard, ways: Ways) {
  claim @is_in(heard, ways) and every item, _ in old heard { heard.has(item) }

  for item, given in @answers {
    if given.counts(item, ways) { heard[item] = given.answer }
  }
}

pub spec fn Followup.is_in(self, heard: Heard, ways: Ways) -> Bool {
  every item, given in @answers {
    if given.counts(item, ways) { heard.has(item) }
  }
}

// What the scoring proofs need of the saved data. Every change is proved to keep it true.
pub spec fn State.is_valid(self) -> Bool {
  (every key: (Text, Int) {
    if @versions.row(key) is some(version) { is_usable(version.design) }
  })
    and (every key: (Text, Text) {
      if @drafts.row(key) is some(draft) { is_usable(draft.design) }
    })
    and every id: Text {
      if @reviews.row(id) is some(stored) {
        contents(stored) is some(review) and @vouches_for(review)
      }
    }
}

// Whether a review fills in its version of the form, and its scorecard's lines are for those
// answers.
pub spec fn State.vouches_for(self, review: Review) -> Bool {
  version = @versions.row((review.form, review.version)) else return false
  is_usable(version.design)
    and fills_in(version.design, review.answers)
    and is_card_for(review.card, version.design, review.answers)
}

pub spec fn contents(stored: Private<Review>) -> Review? {
  stored.read(private_rows.read_as(stored.owner))
}

pub proof fn new_state_is_valid() { claim State {}.is_valid() }
