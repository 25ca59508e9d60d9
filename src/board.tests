import server/scenarios { OpenStream, Reply, TestClient }
import ./scenes { arrival_of, new_run, planner, post_events, release_of, with_server }

with scenarios

// Does as a wall board does: waits to be told of a change, and reads the run.
fn next_board(client: TestClient, run: Str, board: OpenStream) -> Reply {
  expect board.next(2s).header("event") == "changed"
  client.get(run)
}

test "a board shows occupancy and blocked calls as they change, until its run is deleted" {
  with_server(() => {
    ann = planner("ann")
    (run, other) = (new_run(ann), new_run(ann))
    board = ann.stream("{run}/board")
    expect next_board(ann, run, board).int_at("run.arrivals") == 0

    _ = post_events(ann, run, ["a", "b", "c"].map(call => arrival_of(call, "york")))
    full = next_board(ann, run, board)
    expect ["0.busy", "1.busy", "0.blocked"].map(at => full.int_at("groups.{at}")) == [1, 1, 1]

    _ = post_events(ann, run, [release_of("b")])
    expect next_board(ann, run, board).int_at("groups.1.busy") == 0

    _ = post_events(ann, run, [arrival_of("brief", "leeds"), release_of("brief")])
    expect next_board(ann, run, board).int_at("groups.1.first_choice_carried") == 1

    _ = post_events(ann, other, [arrival_of("a", "york")])
    expect board.read_for(1m).is_empty()

    expect ann.delete(run).status() == 204
    expect board.wait_for_close(2s) == 1000
  })
}

test "a board is only for the run's planner, while they're signed in" {
  with_server(() => {
    ann = planner("ann")
    run = new_run(ann)
    expect planner("bo").stream("{run}/board").response.status() == 404

    board = ann.stream("{run}/board")
    _ = board.next(2s)
    expect ann.post("/logout", "").status() == 204
    expect board.wait_for_close(1m) is not none
  })
}
