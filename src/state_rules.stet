// The rules that every change to the stored data has to keep. Each is a function of the data before
// and after the change. They're proved for every route, and also checked on every write.
part of state

pub State is saved_state.Stored {
  keeps_members = true

  fn rules(before: State, after: State, edit tx: Tx) {
    // A new table won't compile until it's listed here.
    State { versions: _, drafts: _, reviews: _, followups: _, inviters: _ } = after

    kept_versions_are_fixed =
      tx.keeps_rule("an adopted version never changes", versions_are_fixed(before, after))
    proved require kept_versions_are_fixed

    kept_adopted_in_order = tx.keeps_rule(
      "only a lead adopts a version, and it's the form's next",
      adopted_in_order(before, after, tx),
    )
    proved require kept_adopted_in_order

    kept_invited_by_managers = tx.keeps_rule(
      "only a manager invites someone, in their own name",
      invited_by_managers(before, after, tx),
    )
    proved require kept_invited_by_managers

    kept_drafts_are_fixed = tx.keeps_rule(
      "only a lead adds or removes a draft, and nobody edits one",
      drafts_are_fixed(before, after, tx),
    )
    proved require kept_drafts_are_fixed

    kept_reviews_are_fair = tx.keeps_rule(
      "a review is added or withdrawn by someone who may, and never edited",
      reviews_are_fair(before, after, tx),
    )
    proved require kept_reviews_are_fair

    kept_cards_are_earned = tx.keeps_rule(
      "a review has the scorecard that its answers earn",
      cards_are_earned(before, after),
    )
    proved require kept_cards_are_earned

    kept_followups_are_fair = tx.keeps_rule(
      "a follow-up is added or withdrawn by someone who may, and never edited",
      followups_are_fair(before, after, tx),
    )
    proved require kept_followups_are_fair

    kept_no_followup_is_left = tx.keeps_rule(
      "withdrawing a review withdraws its follow-ups",
      no_followup_is_left(before, after),
    )
    proved require kept_no_followup_is_left

    kept_nothing_is_overruled = tx.keeps_rule(
      "a follow-up doesn't answer what an earlier one did",
      nothing_is_overruled(before, after),
    )
    proved require kept_nothing_is_overruled

    if not tx.skips_proof {
      proved require if before.is_valid() { after.is_valid() }
    }
  }
}

fn versions_are_fixed(before: State, after: State) -> Bool {
  after.versions.all_old_rows(before.versions, _ => false)
}

fn adopted_in_order(before: State, after: State, tx: Tx) -> Bool {
  after.versions.all_changes(before.versions, ((form, number), _, _) => {
    tx.role >= rank(:lead) and number == before.versions.count_under(form) + 1
  })
}

fn invited_by_managers(before: State, after: State, tx: Tx) -> Bool {
  after.inviters.all_new_values(
    before.inviters,
    id => id,
    id => { id == tx.user_id and tx.role >= rank(:manager) },
  )
}

fn drafts_are_fixed(before: State, after: State, tx: Tx) -> Bool {
  after.drafts.all_changes(before.drafts, (_, old_row, new_row) => {
    tx.role >= rank(:lead) and (old_row is none or new_row is none)
  })
}

fn reviews_are_fair(before: State, after: State, tx: Tx) -> Bool {
  after.reviews.all_changes(before.reviews, (_, old_row, new_row) => match (old_row, new_row) {
    (none, some(added)) => {
      review = opened(added)
      access.may_review(tx, added.owner)
        and review.reviewer == tx.user_id
        and (is_on_version_in_use(after, review)
          or is_correction(before, after, added.owner, review))
    }
    (some(withdrawn), none) => access.may_withdraw(tx, withdrawn.owner, opened(withdrawn).reviewer)
    else => false
  })
}

fn is_on_version_in_use(state: State, review: Review) -> Bool {
  state.current_version(review.form) == review.version
}

// A correction is on the version of the review that it replaces, which may be an old one. It isn't
// marked, so it's known by the same change withdrawing a review of that agent on that version.
fn is_correction(before: State, after: State, agent: Str, added: Review) -> Bool {
  // Reading as the agent passes over anyone else's review. The proof can't follow `opened` here.
  any_review_change(before, after, (old_row, new_row) => {
    (old_row, new_row) is (some(stored), none)
      and stored.read(private_rows.read_as(agent)) is some(withdrawn)
      and withdrawn.form == added.form
      and withdrawn.version == added.version
  })
}

// A table has `all_changes`, but no `any_change`.
inline fn any_review_change(
  before: State,
  after: State,
  holds: fn(Private<Review>?, Private<Review>?) -> Bool,
) -> Bool {
  not after.reviews.all_changes(before.reviews, (_, was, now) => not holds(was, now))
}

fn cards_are_earned(before: State, after: State) -> Bool {
  after.reviews.all_changes(before.reviews, (_, _, new_row) => {
    review = opened(new_row else return true)
    after.versions.get((review.form, review.version)) is some(version)
      and grading.grade(version.design, review.answers) == review.card
  })
}

// Whoever withdraws a review takes its follow-ups along, even those that others gave.
fn followups_are_fair(before: State, after: State, tx: Tx) -> Bool {
  after.followups.all_changes(before.followups, ((review, _), old_row, new_row) => {
    agent = before.reviews.get(review)?.owner else return false
    match (old_row, new_row) {
      (none, some(added)) => access.may_review(tx, agent) and added.reviewer == tx.user_id
      (some(withdrawn), none) => access.may_withdraw(tx, agent, withdrawn.reviewer)
        or (access.may_review(tx, agent) and not after.reviews.has(review))
      else => false
    }
  })
}

fn no_followup_is_left(before: State, after: State) -> Bool {
  after.reviews.all_changes(before.reviews, (id, _, new_row) => {
    new_row is not none or after.followups.count_under(id) == 0
  })
}

fn nothing_is_overruled(before: State, after: State) -> Bool {
  after.followups.all_changes(before.followups, ((review, _), _, new_row) => {
    added = new_row else return true
    before.followups.keys_in(:under(review)).all(key => {
      before.followups.get(key) is some(earlier) and earlier.has_none_of(added.answers)
    })
  })
}

// The rules may look inside any review. A claim in main.stet keeps other code from calling this.
fn opened(stored: Private<Review>) -> read Review {
  stored.read(private_rows.read_as(stored.owner)) else panic("its owner can read it")
}
