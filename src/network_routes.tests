import server/scenarios { kill, start }
import ./scenes { north, planner, with_server }

with scenarios

test "a network survives a crash, and can be replaced and deleted" {
  with_server(() => {
    ann = planner("ann")
    kill()
    start([])
    expect ann.get("/networks/north").body == north

    wider = north.replace(`"circuits":1`, `"circuits":9`)
    expect ann.put("/networks/north", wider).status() == 204
    expect ann.get("/networks/north").body == wider
    expect ann.get("/networks").json_at("networks") == `["north"]`

    expect ann.delete("/networks/north").status() == 204
    expect ann.get("/networks/north").status() == 404
    expect ann.delete("/networks/north").status() == 404
  })
}

test "a bad network is refused with the field at fault, and the old one stays" {
  with_server(() => {
    ann = planner("ann")
    for (good, bad, field) in [
      (`"reserved":2`, `"reserved":4`, "groups[1]"),
      (`"reserved":2`, `"reserved":-1`, "groups[1].reserved"),
      (`["tandem"]`, `["tandem","direct"]`, "destinations[0]"),
    ] {
      reply = ann.put("/networks/north", north.replace(good, bad))
      expect reply.status() == 400 and reply.text_at("field") == field
    }

    expect ann.get("/networks/north").body == north
  })
}

test "a planner who has 100 networks can replace one, but has to delete one to add another" {
  with_server(() => {
    ann = planner("ann")
    for i in 1..100 { scenes.define(ann, "{i}", north) }
    expect ann.put("/networks/new", north).status() == 409
    expect ann.put("/networks/1", north.replace("york", "hull")).status() == 204
    expect ann.delete("/networks/2").status() == 204
    expect ann.put("/networks/new", north).status() == 204
  })
}

test "a network whose name is too long isn't found" {
  with_server(() => {
    (ann, path) = (planner("ann"), "/networks/{"x".repeat(65)}")
    replies = [ann.put(path, north), ann.get(path), ann.delete(path)]
    expect replies.map(reply => reply.status()) == [404, 404, 404]
  })
}
