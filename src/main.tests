// These tests run the real server on a simulated network, disk and clock.
import server/scenarios { TestClient, anonymous, as_user, kill, start }
import ./samples { support_form, support_form_with }

const first_manager: List<Text> = ["MANAGER_NAME=mia", "MANAGER_PASSWORD=mia password"]

fn with_server(scenario: fn()) { scenarios.run(main, settings: first_manager, scenario) }

fn log_in(name: Str) -> TestClient {
  as_user(name)
    .with_login(anonymous().post("/login", "name={name}&password={name}+password", :form))
}

test "a manager defines a form, and a stranger can't" with scenarios {
  with_server(() => {
    form = log_in("mia").post("/forms", support_form)
    expect form.status() == 201 and form.int_at("version") == 1
    expect form.text_at("design.sections.1.items.2.id") == "extra"
    expect anonymous().post("/forms", support_form).status() == 401
  })
}

test "a flawed form is refused, with the field that's at fault" with scenarios {
  with_server(() => {
    mia = log_in("mia")
    for (piece, replacement, field) in [
      (`"scale": "quality"`, `"scale": "stars"`, "sections[1].items[0].scale"),
      (`"weight": 40`, `"weight": 0`, "sections[0].weight"),
      (`"credit": 50`, `"credit": 101`, "scales[1].levels[1].credit"),
    ] {
      reply = mia.post("/forms", support_form_with(piece, replacement))
      expect reply.status() == 400 and reply.text_at("field") == field
    }
  })
}
