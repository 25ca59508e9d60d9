import json
import server/scenarios { Reply, anonymous }
import ./scenes { arrival_of, new_run, north, played_town, sign_up, town_load, with_server }

with scenarios

fn told(reply: Reply) -> (Int, Text, Text, Text) {
  (reply.status(), reply.text_at("error"), reply.text_at("field"), reply.text_at("message"))
}

test "a key's label that's too long is named" {
  with_server(() => {
    refused = sign_up("ann").post("/keys", "label={"x".repeat(201)}&password=ann+password", :form)
    expect told(refused)
      == (400, "bad_label", "label", "a key's label can have up to 200 characters")
  })
}

test "a new account's bad name or password is named" {
  with_server(() => {
    for (password, message) in [
      ("&password=short", "the password is too short. It needs at least 8 characters"),
      ("&password={"x".repeat(5_000)}", "the password is too long. It can be at most 4096 bytes"),
      ("", "the password is missing"),
    ] {
      expect told(anonymous().post("/join", "name=q{password}", :form))
        == (400, "bad_password", "password", message)
    }

    expect told(anonymous().post("/join", `{"name":"q ","password":"a long password"}`))
      == (400, "bad_name", "name", "that isn't a valid name")
  })
}

test "a login's missing password is named, but a failed login doesn't tell which was wrong" {
  with_server(() => {
    _ = sign_up("ann")
    expect told(anonymous().post("/login", `{"name":"ann"}`))
      == (400, "bad_password", "password", "the password is missing")
    for login in ["name=ann&password=bo+password", "name=bo&password=ann+password"] {
      failed = anonymous().post("/login", login, :form)
      expect failed.status() == 401
      expect failed.body
        == `{"error":"bad_password","message":"those details don't match an account"}`
    }
  })
}

// A good request for each route that takes a body.
fn good_requests(seeded: Str, open: Str) -> List<(Text, Text, Text)> {
  [
    ("POST", "/join", `{"name":"bo","password":"bo password"}`),
    ("POST", "/login", `{"name":"ann","password":"ann password"}`),
    ("POST", "/keys", `{"label":"lab","password":"ann password","for":"board"}`),
    ("PUT", "/networks/north", north.trim_suffix("}") + `,"last_resort":"tandem"}`),
    ("POST", "/runs", `{"network":"town"}`),
    ("POST", "{open}/events", `{"events":[` + arrival_of("a", "york") + "]}"),
    ("POST", "{open}/load", town_load),
    ("POST", "{seeded}/replays", `{"circuits":{"tandem":9},"reserved":{"tandem":1}}`),
    (
      "POST",
      "{seeded}/sizings",
      `{"group":"direct","target":0,"hours":[0],"destinations":["york"]}`,
    ),
  ]
}

// As JSON. A none leaves the field out.
fn odd_values() -> List<Text?> {
  short: List<Text?> = [
    none,
    "null",
    "true",
    "-1",
    "1.5",
    "[]",
    "[null]",
    `{"x":1}`,
    `""`,
    `" "`,
    `"q "`,
    `"\u0000"`,
    `"iloveyou"`,
  ]

  short + [201, 5_000].map(size => some(json.quote("x".repeat(size))))
}

test "whatever is wrong with one field of a body, a 400 names that field" {
  set_time_limit(2m)
  with_server(() => {
    ann = sign_up("ann")
    requests = good_requests(played_town(ann), new_run(ann, "town"))
    (method, path, body) = requests[each(0..9)]
    good = json.decode<Map<Text, json.RawJson>>(body)
    for field, _ in good {
      for value in odd_values() {
        var fields = copy good
        if value is some(text) {
          fields[field] = json.decode<json.RawJson>(text)
        } else {
          _ = fields.swap_remove(field)
        }

        reply = ann.call(method, path, json.encode(fields))
        expect reply.status() < 500
        if reply.status() == 400 { expect reply.text_at("field").starts_with(field) }
      }
    }
  })
}
