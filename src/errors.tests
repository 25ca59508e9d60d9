import server/scenarios { Reply, anonymous }
import ./scenes { sign_up, with_server }

with scenarios

fn told(reply: Reply) -> (Int, Text, Text, Text) {
  (reply.status(), reply.text_at("error"), reply.text_at("field"), reply.text_at("message"))
}

test "a key's label that's too long is named" {
  with_server(() => {
    refused = sign_up("ann").post("/keys", "label={"x".repeat(201)}&password=ann+password", :form)
    expect told(refused)
      == (400, "bad_label", "label", "a key's label can have up to 200 characters")
  })
}

test "a new account's bad name or password is named" {
  with_server(() => {
    for (password, message) in [
      ("&password=short", "the password is too short. It needs at least 8 characters"),
      ("&password={"x".repeat(5_000)}", "the password is too long. It can be at most 4096 bytes"),
      ("", "the password is missing"),
    ] {
      expect told(anonymous().post("/join", "name=q{password}", :form))
        == (400, "bad_password", "password", message)
    }

    expect told(anonymous().post("/join", `{"name":"q ","password":"a long password"}`))
      == (400, "bad_name", "name", "that isn't a valid name")
  })
}

test "a login's missing password is named, but a failed login doesn't tell which was wrong" {
  with_server(() => {
    _ = sign_up("ann")
    expect told(anonymous().post("/login", `{"name":"ann"}`))
      == (400, "bad_password", "password", "the password is missing")
    for login in ["name=ann&password=bo+password", "name=bo&password=ann+password"] {
      failed = anonymous().post("/login", login, :form)
      expect failed.status() == 401
      expect failed.body
        == `{"error":"bad_password","message":"those details don't match an account"}`
    }
  })
}
