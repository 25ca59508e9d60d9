import multipart
import url
import server/scenarios { Reply, TestClient, kill, start, wait }
import ./scenes {
  arrival_of, new_board, new_generator, new_run, north, planner, post_events, rush_hour,
  with_server,
}

with scenarios

test "a generator's key feeds its own planner's runs until it's revoked" {
  with_server(() => {
    ann = planner("ann")
    (run, bos_run) = (new_run(ann), new_run(planner("bo")))
    (first, second) = (new_generator(ann), new_generator(ann))
    expect post_events(first, run, [arrival_of("a", "york")]).status() == 200
    expect post_events(first, bos_run, [arrival_of("a", "york")]).status() == 404

    expect ann.delete("/keys/{ann.get("/keys").text_at("keys.0.id")}").status() == 204
    expect post_events(first, run, [arrival_of("b", "york")]).status() == 401
    expect post_events(second, run, [arrival_of("b", "york")]).status() == 200
    expect ann.get(run).int_at("run.arrivals") == 2
  })
}

test "a generator's key ends with its planner's account, even if the name is taken again" {
  with_server(() => {
    ann = planner("ann")
    generator = new_generator(ann)
    expect ann.delete("/me").status() == 204
    wait(1m)
    run = new_run(planner("ann"))
    expect post_events(generator, run, [arrival_of("a", "york")]).status() == 401
  })
}

test "a generator's key can't read figures, change a network, delete a run or make another key" {
  with_server(() => {
    ann = planner("ann")
    run = new_run(ann)
    generator = new_generator(ann)
    replies = [
      generator.get(run),
      generator.get("{run}/hours.csv"),
      generator.put("/networks/north", north),
      generator.delete(run),
      generator.post("/keys", `{"label":"more","password":"ann password"}`),
    ]

    expect replies.map(reply => reply.status()) == [401, 401, 401, 401, 401]
  })
}

test "making a key takes the password" {
  with_server(() => {
    ann = planner("ann")
    expect ann.post("/keys", `{"label":"traces"}`).status() == 403
    expect ann.get("/keys").int_at("keys.size") == 0
  })
}

// ## Boards' keys

// `purpose` is JSON, or none to leave it out.
fn make_key(ann: TestClient, purpose: Str?) -> Reply {
  field = if purpose is some(value) { `,"for":` + value } else { "" }
  ann.post("/keys", `{"label":"lab","password":"ann password"` + field + "}")
}

test "a key is for a generator unless it's made for a board, and keys are listed oldest first" {
  with_server(() => {
    ann = planner("ann")
    made =
      [some(`"board"`), none, some(`"board"`), some(`"generator"`)].map(it => make_key(ann, it))
    expect made.map(key => key.text_at("for")) == ["board", "generator", "board", "generator"]

    kill()
    start([])
    listed = ann.get("/keys")
    expect listed.int_at("keys.size") == 4
    for i, key in made {
      for field in ["id", "label", "created_at", "for"] {
        expect listed.text_at("keys.{i}.{field}") == key.text_at(field)
      }
    }
  })
}

test "a key can't be for anything else" {
  with_server(() => {
    ann = planner("ann")
    for purpose in [`"admin"`, `"Board"`, `""`, "1", "true", `["board"]`, "null"] {
      refused = make_key(ann, purpose)
      expect refused.status() == 400 and refused.text_at("field") == "for"
    }

    expect ann.post("/keys", "label=lab&password=ann+password&for=admin", :form).text_at("field")
      == "for"
    expect ann.get("/keys").int_at("keys.size") == 0
  })
}

test "a board's key reads its own planner's runs, and is told when they change" {
  with_server(() => {
    (ann, bob) = (planner("ann"), planner("bob"))
    (run, bobs_run) = (new_run(ann), new_run(bob))
    ((board, _), generator) = (new_board(ann), new_generator(ann))
    feed = board.stream("{run}/board")
    _ = feed.next(2s)
    expect post_events(generator, run, [arrival_of("a", "york")]).status() == 200
    expect feed.next(2s).header("event") == "changed"
    for path in ["/runs", run] {
      expect board.get(path).status() == 200 and board.get(path).body == ann.get(path).body
      expect generator.get(path).status() == 401
    }

    expect generator.stream("{run}/board").response.status() == 401
    expect board.get(bobs_run).status() == 404
    expect board.stream("{bobs_run}/board").response.status() == 404
  })
}

test "every other signed-in route answers a board's key with 401" {
  with_server(() => {
    ann = planner("ann")
    (run, (board, key)) = (new_run(ann), new_board(ann))
    replies = [
      post_events(board, run, [arrival_of("a", "york")]),
      board.post("{run}/load", rush_hour),
      board.post("{run}/replays", "\{}"),
      board.post("{run}/sizings", `{"group":"direct","target":0.5}`),
      board.get("{run}/sizings"),
      board.post("/runs", `{"network":"north"}`),
      board.delete(run),
      board.get("{run}/hours.csv"),
      board.get("{run}/destinations.csv"),
      board.get("/networks"),
      board.get("/networks/north"),
      board.put("/networks/north", north),
      board.delete("/networks/north"),
      board.get("/keys"),
      make_key(board, `"board"`),
      board.delete(key),
      board.post("/logout", ""),
      board.call("DELETE", "/me", `{"password":"ann password"}`),
    ]

    expect replies.map(reply => reply.status()) == List.filled(replies.size, 401)
  })
}

test "revoking a board's key ends it and its feed, and no other" {
  with_server(() => {
    ann = planner("ann")
    (run, (board, key), (other, _)) = (new_run(ann), new_board(ann), new_board(ann))
    (feed, other_feed) = (board.stream("{run}/board"), other.stream("{run}/board"))
    _ = (feed.next(2s), other_feed.next(2s))
    expect planner("bob").delete(key).status() == 404 and board.get(run).status() == 200

    expect ann.delete(key).status() == 204
    _ = post_events(ann, run, [arrival_of("a", "york")])
    expect feed.read_for(2s).is_empty() and feed.wait_for_close(1s) is not none
    expect board.get(run).status() == 401 and ann.delete(key).status() == 404
    expect other_feed.next(2s).header("event") == "changed" and other.get(run).status() == 200
  })
}

fn is_stored(label: Str) -> Bool {
  scenarios.stored_rows().any(row => row.value.contains(label))
}

test "a board's key and its feed end with the account, even if the name is taken again" {
  with_server(() => {
    ann = planner("ann")
    (run, (board, _)) = (new_run(ann), new_board(ann))
    feed = board.stream("{run}/board")
    _ = feed.next(2s)

    expect is_stored("ann wall")

    // On a slow disk, the account's rows and keys are still there for a while.
    scenarios.set_disk_fault(each(:ok, :slow(5s)))
    expect ann.delete("/me").status() == 204
    expect board.get(run).status() == 401 and board.get("/runs").status() == 401
    expect feed.wait_for_close(2s) is not none

    scenarios.set_disk_fault(:ok)
    wait(1m)
    expect not is_stored("ann wall")
    new_anns_run = new_run(planner("ann"))
    for path in ["/runs", new_anns_run, "/networks"] { expect board.get(path).status() == 401 }
  })
}

// ## Fields that aren't understood

test "a mistyped field is refused, and makes no key" {
  with_server(() => {
    ann = planner("ann")
    _ = new_generator(ann)
    before = ann.get("/keys").body
    for (extra, field) in [
      (`"purpose":"board"`, "purpose"),
      (`"For":"board"`, "For"),
      (`"for":"board","expires_at":"2028-01-01T00:00:00Z"`, "expires_at"),
    ] {
      refused = ann.post("/keys", `{"label":"lab","password":"ann password",` + extra + "}")
      expect refused.status() == 400 and refused.text_at("field") == field
    }

    refused = ann.post("/keys", "label=lab&password=ann+password&purpose=board", :form)
    expect refused.status() == 400 and refused.text_at("field") == "purpose"
    expect ann.get("/keys").body == before
  })
}

type OtherName = Text where 1 <= it.size <= 20 and not it is "for" | "label" | "password"
type Sending = as_json | as_form | as_multipart | in_query

// Asks for a key with a good password, and these other fields.
fn ask_for_key(ann: TestClient, fields: [(Text, Text)], sending: Sending) -> Reply {
  all = fields + [("password", "ann password")]
  params = all.map(((name, value)) => url.Param { name, value })
  match sending {
    :as_json => ann.post("/keys", json.encode(Map.of_pairs(all)))
    :as_form => ann.post("/keys", url.build_query(params), :form)
    :as_multipart => {
      parts = all.map(((name, value)) => {
        quoted = name.replace(`"`, "%22").replace("\r", "%0D").replace("\n", "%0A")
        "--edge\r\ncontent-disposition: form-data; name=\"{quoted}\"\r\n\r\n{value}\r\n"
      })

      ann.with_header("content-type", "multipart/form-data; boundary=edge")
        .call_with_bytes("POST", "/keys", parts.join("") + "--edge--\r\n")
    }
    :in_query =>
      ann.post("/keys?{url.build_query(params[..1])}", url.build_query(params[1..]), :form)
  }
}

// A part's header can't hold every name, such as one with a NUL.
fn fits_in_multipart(name: Str) -> Bool {
  _ = multipart.encode([:field(name, "")]) catch _ { return false }
  true
}

test "a key is made only if every field was understood, however it's sent" (
  name: OtherName,
  sending: Sending,
) {
  with_server(() => {
    ann = planner("ann")
    refused = ask_for_key(ann, [(name, "board"), ("label", "lab")], sending)
    expect refused.status() == 400
    if sending is not :as_multipart or fits_in_multipart(name) {
      expect refused.text_at("field") == name
    }

    expect ann.get("/keys").int_at("keys.size") == 0

    made = ask_for_key(ann, [("for", "board"), ("label", "lab")], sending)
    if sending is :in_query {
      expect made.status() == 400 and made.text_at("field") == "for"
    } else {
      expect made.status() == 201 and made.text_at("for") == "board"
    }
  })
}

test "a multipart form makes no key if a field's name can't be read" {
  with_server(() => {
    ann = planner("ann")
    fields: List<(Text, Text)> = [(each("\0", "for\0", "for\\"), "board"), ("label", "lab")]
    expect ask_for_key(ann, fields, :as_multipart).status() == 400
    expect ann.get("/keys").int_at("keys.size") == 0
  })
}

test "a `for` that's repeated or empty makes no key" {
  with_server(() => {
    ann = planner("ann")
    for purposes in ["for=board&for=generator", "for="] {
      refused = ann.post("/keys", "label=lab&password=ann+password&{purposes}", :form)
      expect refused.status() == 400 and refused.text_at("field") == "for"
    }

    unreadable = make_key(ann, `"board","for":"generator"`)
    expect unreadable.status() == 400 and not unreadable.body.contains(`"field"`)
    expect ann.get("/keys").int_at("keys.size") == 0
  })
}

test "JSON that's sent as a form is still read as JSON" {
  with_server(() => {
    ann = planner("ann")
    fields = `{"label":"lab","password":"ann password","for":`
    made = ann.post("/keys", fields + `"board"}`, :form)
    expect made.status() == 201 and made.text_at("for") == "board"
    refused = ann.post("/keys", fields + "null}", :form)
    expect refused.status() == 400 and refused.text_at("field") == "for"
  })
}

test "an unknown field is named ahead of a wrong password" {
  with_server(() => {
    refused = planner("ann").post("/keys", `{"label":"lab","password":"wrong","purpose":"board"}`)
    expect refused.status() == 400 and refused.text_at("field") == "purpose"
  })
}
