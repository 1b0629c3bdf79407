// Who may do what.
import error
import server/http
import server/members { Members }
import server/private_rows { Private }
import server/saved_state { Tx }
import server/verbs
import ./state { Review }

// Each role can do all that the ones before it can.
pub type Role = agent | lead | manager

// The role as server/members stores it. These numbers are saved, so they can't change.
pub table rank(role: Role) -> Int {
  :agent   => 0
  :lead    => 1
  :manager => 2
}

// A shift lead or a manager.
pub type Lead = http.Staff<Text>

pub type Manager = verbs.HasRole<Text, 2>

expect rank(:manager) == 2

pub fn role_of(stored_rank: Int) -> Role {
  Role.all.first_where(role => rank(role) == stored_rank) else panic("only a Role's rank is stored")
}

pub fn is_manager(everyone: Members, id: Str) -> Bool {
  everyone.get(id) is some(member) and member.role >= rank(:manager) and not member.disabled
}

// A review's owner is the agent whose call it was. Returns none if the caller may not see it.
pub fn read_review(caller: http.SignedIn<Text>, stored: Private<Review>) -> read Review? {
  from stored
  claim if result is not none { stored.owner == caller.id or caller.role >= rank(:lead) }

  reader = if caller.role >= rank(:lead) { stored.owner } else { caller.id }
  stored.read(private_rows.read_as(reader))
}

pub fn read_as_lead(lead: Lead, stored: Private<Review>) -> read Review {
  from stored

  read_review(http.caller_of_staff(lead), stored) else panic("a lead may see every review")
}

pub fn may_invite(tx: Tx) -> Bool { tx.role >= rank(:manager) }

// The routes and `State.rules` share these two, so each has a claim of its own.
pub fn may_review(tx: Tx, agent: Str) -> Bool {
  claim if agent == tx.user_id or tx.role == rank(:agent) { not result }

  tx.role >= rank(:lead) and agent != tx.user_id
}

pub fn may_withdraw(tx: Tx, agent: Str, reviewer: Str) -> Bool {
  claim if agent == tx.user_id or tx.role == rank(:agent) { not result }
  claim if reviewer != tx.user_id and tx.role == rank(:lead) { not result }

  may_review(tx, agent) and (reviewer == tx.user_id or tx.role >= rank(:manager))
}

// Whose reviews a list is of. None means everyone's.
pub fn agent_to_list(caller: http.SignedIn<Text>, asked_for: Str?) -> Text? {
  if caller.role >= rank(:lead) { return asked_for }
  if asked_for is some(agent) and agent != caller.id { fail error.forbidden() }
  caller.id
}
