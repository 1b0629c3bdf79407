# Reviews

## 2027-01-07, at 04b6f6f (after caps)
**No bug found.** All of this was tried on the built server:
- 586 random forms with caps, conversions, critical items and "n/a", 6,900 reviews and 7,200
  follow-ups, against a separate model in exact fractions. Scores, lines, ranges, choices, filters,
  pages and averages all agreed with README.md.
- Odd caps, names, ids and queries, repeated and misspelled fields, and README.md's examples.
- A stranger, another agent, a demoted lead, repeats with an `idempotency-key`, and twelve callers
  at once who follow up, adopt, submit or invite.
- A kill during 3,000 submissions, and then retries. None was lost or saved twice. Data from before
  caps opens unchanged. A second server on the same data, or a journal cut short, refuses to start.
- A 1,500-item form with the largest conversions, 21 versions and 1,000 reviews, whose trial took
  2.4 s. With 100,000 reviews of a small form it took 0.2 s.

### For the owner to decide
Each of these follows README.md or NOTES.md, but could mislead someone. The worst come first. They
use the form and call B from README.md's example. Call A is greeting yes, identity yes, solution
good, hold n/a and extra yes, which scores 105.

1. **A conversion that fits no old scale is accepted and ignored.** Tighten `quality` with
   `"converts": [{"fair": ["fair"], "good": ["fair", "good"]}]`, leaving out `poor`, which doesn't
   change. The draft gets 201, and A gets 105 to 105, "same", with nothing unknown. So it does if
   `poor` is there but spelled `Poor`. Written in full, A gets 75 to 105. Nothing tells the lead that
   the conversion wasn't used. Should such a draft be refused, or its trial say so?
2. **An adopted tightening is forgotten unless each later draft carries it.** Adopt that conversion,
   written in full, as version 2. A copy of version 2 gives A, from version 1, 75 to 105. A draft
   that drops the conversion gives it 105 to 105, "same". So does one that replaces it with the next
   tightening, `{"poor": ["poor"], "fair": ["poor", "fair"], "good": ["good"]}`, though version 2
   said that A's "good" may only be "fair". A scale can't have one conversion for each of those
   versions. Should a trial go through the versions in between?
3. **A follow-up answers a different question that reuses its id.** One draft adds `q6`, "Got
   consent": yes/no, weight 1, critical. Follow A up with yes, and discard that draft. Another adds
   `q6`, "Read the refund terms". There A gets 105 to 105, "same", though nobody listened for that,
   and answering it gets 409 `settled`. The second lead can't see the discarded draft, and the
   follow-up doesn't show what it was asked. Should it keep its question's words?
4. **A capped review doesn't say that it's capped** (the open question in NOTES.md). With a cap of
   100, A shows `extra` as "yes" with a bonus of 0.00, and nothing mentions a cap. With hold no it
   shows a deduction of 15.00 and a bonus of 5.00, and scores 90. So the miss seems to earn a bonus,
   and to cost 15 where the score fell by 10. An agent can't read the form to find out why.
5. **Some ranges are much wider than the call could score.** Let `solution` not apply. B gets 31.67
   to 91.67, though its only choices are fair (61.67) and n/a (71.67), so it can't fall. The averages
   take the wide range. And a form's only item, answered no and then allowed not to apply, gets 0 to
   100, where the call could only score 0 or go unscored.

Smaller things:
- Limits on text are in bytes, and README.md doesn't give them. The 26-character level name
  "Не соответствует ожиданиям" gets 400, and so does a comment of 1,400 Japanese characters.
- A misspelled filter, such as `perAgent=1`, is ignored, so the trial is of every review.
- `POST /login` gives `role` as 0, 1 or 2, where `GET /people` gives its name.

## 2027-01-07, at 701e742 (where the last review didn't look)
**No bug found.** All of this was tried on the built server:
- Writes that fail for lack of room (a limit on file size, standing in for a full disk), full memory,
  and a data folder that's moved, replaced or linked to. Nothing that got 201 was lost.
- Data from the first release (c3bd4ca) opens unchanged. That release refuses to open today's.
- A lead or manager who's demoted, disabled or reinvited while their request is still arriving, on
  seven routes. Other spellings of one's own id, names in other scripts, bad cursors and huge keys.
- 200,000 reviews of a 60-item form, and 10,000 of a 1,500-item one. A trial took about 2 s at most,
  or 4 s with eight at once, and other callers waited under 0.1 s.
- 1,500 follow-ups of one review, 200 of the largest drafts and forms, and 300 versions of the
  largest form, whose trial took 16 s.
- Conversions and corrections across several adopted versions, which found the first two below.

An invitation's seven days weren't tried, since that needs another clock. main.tests has a scene.

### For the owner to decide
Each follows README.md or NOTES.md, but could hurt someone. The worst come first. Calls A and B are
as above.

1. **A conversion can turn an old answer upside down, and the trial is sure of it.** It applies to
   every old scale with those level names, in whatever order.
   - Give `quality` the levels 1, 2, 3, 4, 5, with credits 0, 25, 50, 75, 100. A, with solution "5",
     scores 105. Adopt the levels 5, 4, 3, 2, 1 as version 2, so that 1 is best, with
     `"converts": [{"1": ["5"], "2": ["4"], "3": ["3"], "4": ["2"], "5": ["1"]}]`. A is "same".
   - Tighten version 2 with `{"1": ["1", "2"], "2": ["2"], "3": ["3"], "4": ["4"], "5": ["5"]}`. A
     had top marks, so it should get 90 to 105, as the same call on version 2 does. It gets 45 to 45,
     "falls", with nothing unknown. A draft with both conversions gets 400.
   - A draft that goes back to 1 to 5, with the first conversion for version 2's reviews, also gives
     A 45 to 45, on the very scale that gave it 105. A follow-up to correct it gets 409 `settled`.

   This is the nearest to a bug, since the lead said nothing false, and rule 5 says that a trial never
   guesses. Should a conversion say which order, or which version, it's for?
2. **Correcting a review loses it, once a redesign has been adopted.** NOTES.md says to withdraw it
   and send another. Submit B, adopt a draft that adds `consent`, and withdraw B to correct its
   greeting. That gets 204, and deletes B and its follow-ups. Sending the correction on version 1
   gets 409 `other_version`, and so B can't be put back. It can only be graded afresh on version 2, a
   form that wasn't in use for that call. Should a correction be allowed on the review's own version?
3. **A code that was stopped can work again.** Manager Max reinvites Ann and keeps the code. Mia
   reinvites Max, as she would if his account had been stolen, and the code gets 403 `inviter_left`.
   Max joins with a new password and is made a manager again. Now the old code gets 204, and whoever
   kept it reads Ann's reviews. Should a code end for good when its giver stops being a manager?
4. **Some calls can only be recorded if they fail.** A form has a critical `identity` with no weight,
   and a `solution` that may not apply. With solution n/a, identity no is saved and scores 0, but
   identity yes gets 400 `nothing_applies`. So such calls can only lower an agent's average.

Smaller things:
- README.md doesn't say what to do if the only manager forgets their password. Restarting with a new
  `MANAGER_PASSWORD` does nothing. Restarting with a new `MANAGER_NAME` adds another manager.
- `agent=ann`, a name where an id is wanted, gets 200 with no reviews, in a list and in a trial.
- Adopting a draft removes it, so the trial that it was adopted on then gets 404.
