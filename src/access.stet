// Who may do what.
import server/http
import server/verbs

// Each role can do all that the ones before it can.
pub type Role = agent | lead | manager

// The role as server/members stores it. These numbers are saved, so they can't change.
pub table rank(role: Role) -> Int {
  :agent   => 0
  :lead    => 1
  :manager => 2
}

// A shift lead or a manager.
pub type Lead = http.Staff<Text>

pub type Manager = verbs.HasRole<Text, 2>

expect rank(:manager) == 2

pub fn role_of(stored_rank: Int) -> Role {
  Role.all.first_where(role => rank(role) == stored_rank) else panic("only a Role's rank is stored")
}
