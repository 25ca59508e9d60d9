import server/scenarios
import ./scenes { arrival_of, new_run, planner, post_events, release_of, with_server }

with scenarios

test "a board shows occupancy and blocked calls as they change, until its run is deleted" {
  with_server(() => {
    ann = planner("ann")
    (run, other) = (new_run(ann), new_run(ann))
    board = ann.stream("{run}/board")
    opening = board.next(2s)
    expect opening.header("event") == "board" and opening.body == ann.get(run).body

    _ = post_events(ann, run, ["a", "b", "c"].map(call => arrival_of(call, "york")))
    full = board.next(2s)
    expect ["0.busy", "1.busy", "0.blocked"].map(at => full.int_at("groups.{at}")) == [1, 1, 1]

    _ = post_events(ann, run, [release_of("b")])
    expect board.next(2s).int_at("groups.1.busy") == 0

    _ = post_events(ann, other, [arrival_of("a", "york")])
    expect board.read_for(1m).is_empty()

    expect ann.delete(run).status() == 204
    expect board.wait_for_close(2s) == 1000
  })
}

test "a board is only for the run's planner, while they're signed in" {
  with_server(() => {
    ann = planner("ann")
    run = new_run(ann)
    expect planner("bo").stream("{run}/board").response.status() == 404

    board = ann.stream("{run}/board")
    _ = board.next(2s)
    expect ann.post("/logout", "").status() == 204
    expect board.wait_for_close(1m) is not none
  })
}
