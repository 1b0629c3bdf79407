// Accounts and their roles. Nobody joins uninvited: a manager invites them and hands them a code,
// with which they choose a password.
import error
import json { Json }
import client/new_token { NewToken }
import server/account
import server/auth
import server/http { Anyone, Created, NoLimit, Reply, Request, Response, SignedIn }
import server/members { Member, Members }
import server/password_reset
import server/saved_state { Draft, Tx }
import server/verbs { Verbs }
import ./access { Lead, Manager, Role, rank }
import ./paging { Paging }
import ./state { database, State }

pub fn add_routes(edit router: http.Router<Text>) {
  // These hash a password, so they get a longer time limit.
  router.with(members.slow, group => {
    group.write("POST /join", join)
    group.write("POST /login", log_in)
    group.write("POST /password", change_password)
  })

  router.write("POST /logout", log_out)
  router.read("GET /people", list)
  router.write("POST /people", invite)
  router.write("POST /people/:id/invitation", invite_again)
  router.write("PATCH /people/:id", change)
}

data Person is Json { id: Text, name: Text, role: Role, invited: Bool, disabled: Bool }

fn person(member: Member) -> Person {
  Member { id, name, role, invited, disabled, .. } = member
  Person { id, name, role: access.role_of(role), invited, disabled }
}

// Someone whom a review mentions.
pub data Named { id: Text, name: Text }
pub Named is Json

pub fn named(everyone: Members, id: Str) -> Named {
  member = everyone.get(id) else panic("accounts are disabled, and never removed")
  Named { id, name: member.name }
}

data Joining is Json { code: Text, password: account.Password }

// server/members limits this and `log_in` itself.
fn join(_: Anyone<NoLimit>, request: Request, joining: Joining) -> Response {
  Joining { code, password } = joining
  password_reset.finish(request, code, password, database, (Draft { state, tx }, member) => {
    // Otherwise a manager who has left could use a code that they'd kept.
    if not (state.inviters.get(member.id) is some(inviter)
        and access.is_manager(tx.members, inviter)) {
      fail error.forbidden("Ask a manager for a new invitation.", code: "inviter_left")
    }

    state.inviters.remove(member.id)
    http.empty(204)
  })
}

fn log_in(_: Anyone<NoLimit>, request: Request) -> Response {
  members.log_in_by_name(request, database)
}

data NewPassword is Json { old_password: account.Password, password: account.Password }

// This ends the caller's sessions, and the response has a new token.
fn change_password(caller: SignedIn<Text>, request: Request, new: NewPassword) -> Response {
  members.new_password(request, caller, new.old_password, new.password, database, (_, member) => {
    http.json_of(200, person(member))
  })
}

fn log_out(caller: SignedIn<Text>, request: Request) -> Response {
  members.log_out(request, caller, database)
}

data People is Json { people: List<Person>, next: Text? }

fn list(_: Lead, paging: Paging) -> People {
  page = database.members().list(paging.from, paging.limit)
  People { people: page.items.map(person), next: page.next }
}

data Invitee is Json { name: Text }
data Invitation is Json { id: Text, name: Text }

fn invite(manager: Manager, request: Request, invitee: Invitee) -> Response {
  code = auth.new_token()
  response = database.write(request, manager.caller, (state, tx) => {
    // The library would take this for a second invitation to someone who is waiting to join, and
    // so give their account and their reviews to a namesake.
    if tx.members.by_name(invitee.name) is not none {
      fail error.conflict("Someone already has that name.", code: "taken")
    }

    add_invitation(edit state, edit tx, invitee.name, code)
  })

  response.with_token("code", code)
}

// For a forgotten password or a lost code. Whoever has the code gets the account, so it goes back
// to being an agent's until a manager knows that the right person has joined.
fn invite_again(manager: Manager, request: Request, id: Str) -> Response {
  code = auth.new_token()
  response = database.write(request, manager.caller, (state, tx) => {
    member = someone_else(tx, id)
    if member.disabled {
      fail error.conflict("Enable their account first.", code: "disabled")
    }

    change_account(edit state, edit tx, id, Changes { role: :agent, disabled: none })
    members.set_password(edit tx, id, members.no_password(), members.allowed_by_app(), database)
    add_invitation(edit state, edit tx, member.name, code)
  })

  response.with_token("code", code)
}

fn add_invitation(edit state: State, edit tx: Tx, name: Str, code: NewToken) -> Response {
  // The routes have tested this too, but the proof of `State.rules` only sees the change.
  if not access.may_invite(tx) { fail error.forbidden() }

  member = password_reset.invite_by_hand(edit tx, name, code, members.allowed_by_app(), database)
  state.inviters.put(member.id, tx.user_id)
  Created(Invitation { id: member.id, name: member.name }).respond()
}

data Changes is Json { role: Role?, disabled: Bool? }

fn change(manager: Manager, request: Request, id: Str, changes: Changes) -> Response {
  database.write(request, manager.caller, (state, tx) => {
    member = someone_else(tx, id)

    // A code that goes astray mustn't be worth more than an agent's account.
    if member.invited and changes.role is some(role) and role is not :agent {
      fail error.conflict("They have to join before they're promoted.", code: "not_joined")
    }

    change_account(edit state, edit tx, id, changes)
    http.json_of(200, person(error.found(tx.members.get(id))))
  })
}

// Whoever stops being a manager loses the codes that they gave, for good.
fn change_account(edit state: State, edit tx: Tx, id: Str, changes: Changes) {
  was_manager = access.is_manager(tx.members, id)
  if changes.role is some(role) {
    members.set_role(edit tx, id, rank(role), members.allowed_by_app(), database)
  }

  match changes.disabled {
    some(true) => members.disable(edit tx, id, members.allowed_by_app(), database)
    some(false) => members.enable(edit tx, id, members.allowed_by_app(), database)
    none => {}
  }

  // Someone who left under an earlier release still has theirs, and loses them as they come back.
  if not (was_manager and access.is_manager(tx.members, id)) {
    _ = state.inviters.remove_range_by(it => it.manager, :exactly(id))
  }
}

// Managers can't change their own accounts, so there's always one left.
fn someone_else(tx: Tx, id: Str) -> Member {
  if id == tx.user_id {
    fail error.forbidden("Ask another manager.", code: "own_account")
  }

  error.found(tx.members.get(id))
}
