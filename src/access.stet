// Who may do what.
import server/http

// Each role can do all that the ones before it can.
pub type Role = agent | lead | manager

// The role as server/members stores it. These numbers are saved, so they can't change.
pub table rank(role: Role) -> Int {
  :agent   => 0
  :lead    => 1
  :manager => 2
}

// A shift lead or a manager.
pub type Lead = http.Staff<Text>
