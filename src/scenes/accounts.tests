// Invitations, passwords and roles.
import json
import tasks
import server/scenarios { TestClient, anonymous, as_user, kill, start }
import ../access { Role }
import ../main
import ../redesigns { Choice }
import ../samples { failed_call, good_call, support_form }
import ./center {
  Center, column, hire, invite, join, log_in, open_center, outcome, reinvite, review_body, scores,
  with_server,
}

test "an invitation works once, and only a manager gives one" with scenarios {
  with_server(() => {
    mia = log_in("mia")
    code = invite(mia, "ann").text_at("code")
    expect join("a guess", "ann password").status() == 403
    expect join(code, "ann password").status() == 204
    expect join(code, "thief password").status() == 403
    expect invite(mia, "ann").status() == 409
    expect log_in("ann").get("/people").status() == 403

    lee = hire(mia, "lee", "lead").client
    expect lee.get("/people").int_at("people.size") == 3
    expect invite(lee, "bo").status() == 403
    expect lee.post("/logout", "").status() == 204 and lee.get("/people").status() == 401
  })
}

test "a new password needs the old one, and ends the other sessions" with scenarios {
  with_server(() => {
    (mia, elsewhere) = (log_in("mia"), log_in("mia"))
    expect mia.post("/password", `{"old_password":"a guess","password":"another one"}`).status()
      == 403
    changed = mia.post("/password", `{"old_password":"mia password","password":"another one"}`)
    expect as_user("mia").with_login(changed).get("/people").status() == 200
    expect elsewhere.get("/people").status() == 401
    expect anonymous().post("/login", "name=mia&password=another+one", :form).status() == 200
  })
}

test "a role is given after joining, and ends at once" with scenarios {
  with_server(() => {
    mia = log_in("mia")
    invited = invite(mia, "ann").text_at("id")
    expect mia.patch("/people/{invited}", `{"role":"lead"}`).text_at("error") == "not_joined"

    lee = hire(mia, "lee", "lead")
    expect lee.client.post("/forms", support_form).status() == 201
    expect mia.patch("/people/{lee.id}", `{"role":"agent"}`).text_at("role") == "agent"
    expect lee.client.post("/forms", support_form).status() == 403
    expect mia.patch("/people/{lee.id}", `{"disabled":true}`).status() == 200
    expect lee.client.post("/forms", support_form).status() == 401
    expect mia.patch("/people/{lee.id}", `{"disabled":false,"role":"lead"}`).status() == 200
    expect log_in("lee").post("/forms", support_form).status() == 201
  })
}

test "a second invitation replaces a forgotten password, and ends the role" with scenarios {
  with_server(() => {
    mia = log_in("mia")
    lee = hire(mia, "lee", "lead")
    lost_code = reinvite(mia, lee.id)
    code = reinvite(mia, lee.id)
    expect lee.client.get("/people").status() == 401
    expect join(lost_code, "lee password").status() == 403
      and join(code, "lee password").status() == 204
    expect log_in("lee").get("/people").status() == 403
  })
}

test "a restart keeps a manager's password, and adds a manager who has a new name" with scenarios {
  with_server(() => {
    kill()
    start(["MANAGER_PASSWORD=max password"])
    login = anonymous().post("/login", "name=mia&password=mia+password", :form)
    expect login.status() == 200
    expect anonymous().post("/login", "name=mia&password=max+password", :form).status() == 401

    kill()
    start(["MANAGER_NAME=max", "MANAGER_PASSWORD=max password"])
    expect log_in("max").post("/people/{login.text_at("id")}/invitation", "").status() == 201
  })
}

test "a disabled account has to be enabled before it gets a second invitation" with scenarios {
  with_server(() => {
    mia = log_in("mia")
    lee = hire(mia, "lee", "lead")
    path = "/people/{lee.id}"
    _ = mia.patch(path, `{"disabled":true}`)
    refusal = mia.post("{path}/invitation", "")
    expect outcome(refusal) == "409 disabled"

    expect mia.patch(path, `{"disabled":false}`).text_at("role") == "lead"
    expect join(reinvite(mia, lee.id), "lee password").status() == 204
  })
}

test "an invitation doesn't outlast the manager who gave it" with scenarios {
  with_server(() => {
    mia = log_in("mia")
    (max, ann) = (hire(mia, "max", "manager"), hire(mia, "ann"))
    kept_code = reinvite(max.client, ann.id)
    _ = mia.patch("/people/{max.id}", each(`{"disabled":true}`, `{"role":"lead"}`))
    expect join(kept_code, "thief password").status() == 403
    expect anonymous().post("/login", "name=ann&password=thief+password", :form).status() == 401
    expect join(reinvite(mia, ann.id), "ann password").status() == 204
  })
}

test "an invitation ends after seven days, and its account and reviews stay" with scenarios {
  with_server(() => {
    center = open_center()
    (cy, dee) = (invite(center.mia, "cy"), invite(center.mia, "dee"))
    _ = center.mia.post("/reviews", review_body(center.form, dee.text_at("id"), failed_call))
    scenarios.wait(167h)
    expect join(cy.text_at("code"), "cy password").status() == 204
    scenarios.wait(2h)
    expect join(dee.text_at("code"), "dee password").status() == 403

    scenarios.wait(24h * 30)
    code = reinvite(log_in("mia"), dee.text_at("id"))
    expect join(code, "dee password").status() == 204 and scores(log_in("dee")) == "60.00"
  })
}

test "a code stays stopped once its giver is a manager again" with scenarios {
  with_server(() => {
    mia = log_in("mia")
    (max, ann) = (hire(mia, "max", "manager"), hire(mia, "ann"))
    from_mia = invite(mia, "bo").text_at("code")
    kept_code = reinvite(max.client, ann.id)
    path = "/people/{max.id}"
    if each(none, some(`{"role":"lead"}`), some(`{"disabled":true}`)) is some(changes) {
      expect mia.patch(path, changes).status() == 200
    } else {
      expect join(reinvite(mia, max.id), "max password").status() == 204
    }

    expect mia.patch(path, `{"role":"manager","disabled":false}`).status() == 200
    expect outcome(join(kept_code, "thief password")) == "403 inviter_left"
    kill()
    start([])
    expect outcome(join(kept_code, "thief password")) == "403 inviter_left"
    expect join(reinvite(log_in("max"), ann.id), "ann password").status() == 204
    expect join(from_mia, "bo password").status() == 204
  })
}

type GiverStep =
  | gives(Choice)
  | is_changed(Role?, Bool?)
  | is_restored
  | is_reinvited
  | sees_a_try(Choice)

// Someone who starts as a manager.
data Giver { name: Text, id: Text, role: Role = :manager, disabled: Bool = false }

fn Giver.is_manager(self) -> Bool { @role is :manager and not @disabled }

fn Giver.change(edit self, mia: TestClient, role: Role?, disabled: Bool?) {
  changes = json.object().put("role", role?.name).put("disabled", disabled).finish()
  expect mia.patch("/people/{@id}", changes).status() == 200
  @role = role else @role
  @disabled = disabled else @disabled
}

// The last code that was given for an agent's account, while it's unused.
data Handed { code: Text, giver: Text, is_stopped: Bool = false }

fn Handed.expect_outcome(self) {
  expect outcome(join(@code, "thief password"))
    == if @is_stopped { "403 inviter_left" } else { "204" }
}

test "through any history, a code works just if its giver has been a manager ever since" (
  steps: [(Bool, GiverStep); 16],
) with scenarios {
  set_time_limit(5m)
  with_server(() => {
    mia = log_in("mia")
    agents = ["ann", "bo", "cy"].map(name => hire(mia, name).id)
    var givers = ["max", "moe"].map(name => Giver { name, id: hire(mia, name, "manager").id })
    var codes =
      Map.of(agents, id => (id, Handed { code: reinvite(log_in("max"), id), giver: "max" }))
    for (is_moe, step) in steps {
      edit giver = givers[if is_moe { 1 } else { 0 }]
      match step {
        :gives(pick) => if giver.is_manager() {
          id = agents[pick % 3]
          codes[id] = Handed { code: reinvite(log_in(giver.name), id), giver: giver.name }
        }
        :is_changed(role, disabled) => giver.change(mia, role, disabled)
        :is_restored => giver.change(mia, :manager, false)
        :is_reinvited => if not giver.disabled {
          expect join(reinvite(mia, giver.id), "{giver.name} password").status() == 204
          giver.role = :agent
        }
        :sees_a_try(pick) => if codes.get(agents[pick % 3]) is some(handed) {
          handed.expect_outcome()
          if not handed.is_stopped { _ = codes.swap_remove(agents[pick % 3]) }
        }
      }

      for _, edit handed in codes {
        if handed.giver == giver.name and not giver.is_manager() { handed.is_stopped = true }
      }
    }

    for _, handed in codes { handed.expect_outcome() }
  })
}

test "a code that's given while its giver is being demoted doesn't outlast that" with scenarios {
  with_server(() => {
    mia = log_in("mia")
    (max, ann) = (hire(mia, "max", "manager"), hire(mia, "ann"))
    replies = simulate(only: [], () => tasks.map_index(2, i => {
      if i == 0 {
        max.client.post("/people/{ann.id}/invitation", "")
      } else {
        mia.patch("/people/{max.id}", `{"role":"lead"}`)
      }
    }))

    expect replies[1].status() == 200
    expect mia.patch("/people/{max.id}", `{"role":"manager"}`).status() == 200
    expect replies[0].status() == 403
      or outcome(join(replies[0].text_at("code"), "thief password")) == "403 inviter_left"
  })
}

test "there's always a manager, even if two demote each other at once" with scenarios {
  with_server(() => {
    mia = log_in("mia")
    pair = [hire(mia, "max", "manager"), hire(mia, "moe", "manager")]
    expect pair[0].client.patch("/people/{pair[0].id}", `{"role":"lead"}`).status() == 403
    statuses = simulate(only: [], () => tasks.map_index(2, i => {
      pair[i].client.patch("/people/{pair[1 - i].id}", `{"role":"agent"}`).status()
    }))

    expect statuses.sorted() == [200, 403]
  })
}

test "a newcomer isn't given the account of a namesake who is waiting to join" with scenarios {
  with_server(() => {
    center = open_center()
    _ = center.review(center.ann, failed_call)
    code = reinvite(center.mia, center.ann.id)

    namesake = invite(center.mia, "Ann")
    expect outcome(namesake) == "409 taken"
    expect join(code, "ann password").status() == 204 and scores(log_in("ann")) == "60.00"
  })
}

// The library looks up an address differently until it's confirmed, and this one starts
// unconfirmed.
test "nor that of a first manager whose name is an address" with scenarios {
  settings: List<Text> = ["MANAGER_NAME=mia@example.com", "MANAGER_PASSWORD=mia password"]
  scenarios.run(main.main, settings: settings, () => {
    login = anonymous().post("/login", `{"name":"mia@example.com","password":"mia password"}`)
    max = hire(as_user("mia").with_login(login), "max", "manager").client
    expect max.post("/people/{login.text_at("id")}/invitation", "").status() == 201
    expect invite(max, "mia@example.com").status() == 409
  })
}

// Both of someone's spellings are the same name. The second José has a combining accent.
table Newcomer | spelling: Str     | other_spelling: Str {
  cy           | "cy"              | "CY"
  jose         | "José"            | "jose\u{301}"
  dee          | "dee@example.com" | "Dee@Example.com"
}

type AccountStep = invite | invite_respelled | invite_again | join | review | disable | enable

// `code` is the last one that was given for the account.
data Account {
  id: Text,
  code: Text,
  code_works: Bool = true,
  disabled: Bool = false,
  reviews: List<Text> = [],
}

fn Center.take_step(self, edit account: Account, who: Newcomer, step: AccountStep) {
  path = "/people/{account.id}"
  match step {
    :invite => expect outcome(invite(@mia, who.spelling)) == "409 taken"
    :invite_respelled => expect outcome(invite(@mia, who.other_spelling)) == "409 taken"
    :invite_again => {
      reply = @mia.post("{path}/invitation", "")
      if account.disabled {
        expect outcome(reply) == "409 disabled"
        return
      }

      expect reply.status() == 201 and reply.text_at("id") == account.id
      account.code = reply.text_at("code")
      account.code_works = true
    }
    :join => {
      expect join(account.code, "their password").status()
        == if account.code_works { 204 } else { 403 }
      if not account.code_works { return }
      account.code_works = false
      login = json.object().put("name", who.spelling).put("password", "their password").finish()
      seen = as_user(who.name).with_login(anonymous().post("/login", login)).get("/reviews")
      expect column(seen, "reviews", "id") == account.reviews.reversed().join(" ")
    }
    :review => {
      review = @mia.post("/reviews", review_body(@form, account.id, good_call))
      account.reviews.push(review.json_at("id"))
    }
    :disable | :enable => {
      account.disabled = step is :disable
      if account.disabled { account.code_works = false }
      changes = json.object().put("disabled", account.disabled).finish()
      expect @mia.patch(path, changes).status() == 200
    }
  }
}

test "through any history, a code only opens the account of the person it was asked for" (
  steps: [(Newcomer, AccountStep); 24],
) with scenarios {
  set_time_limit(5m)
  with_server(() => {
    center = open_center()
    var accounts = Map<Newcomer, Account>()
    for who in Newcomer.all {
      invitation = invite(center.mia, who.spelling)
      expect accounts.all((_, account) => account.id != invitation.text_at("id"))
      accounts[who] = Account { id: invitation.text_at("id"), code: invitation.text_at("code") }
    }

    for (who, step) in steps { center.take_step(edit accounts[who], who, step) }
  })
}
