// These tests break each rule on purpose, as state.tests explains.
import ./dates { feb }
import ./state { is_allowed, sample_container }

fn may_save(user_id: Str, id: Str, saved: Container?, importer_id: Str = "acme") -> Bool {
  is_allowed(user_id, db => {
    var tx = saved_state.fake_tx(user_id, feb(20).start_of_day())
    for _ in 0..2 { _ = tx.new_id() }  // The sample's history has these ids.
    db.save_container(
      edit tx,
      importer_id,
      id,
      saved,
      if saved is none { :removed } else { :emptied },
    )
  })
}

test "only an agent can record a return, or take one back" {
  user_id = each("ann", "agent")
  expect may_save(user_id, "out", sample_container("A", 10, 12)) == (user_id == "agent")
  expect may_save(user_id, "back", sample_container("B", 10, none)) == (user_id == "agent")
}

test "only an agent can record, correct or remove a landing" {
  (user_id, same) = (each("ann", "agent"), sample_container("A", 10, none))
  var cheaper = copy same
  cheaper.terms.free_days = 99
  expect may_save(user_id, "new", sample_container("C", 10, none)) == (user_id == "agent")
  expect may_save(user_id, "out", sample_container("A", 11, none)) == (user_id == "agent")
  expect may_save(user_id, "out", cheaper) == (user_id == "agent")
  expect may_save(user_id, "out", none) == (user_id == "agent")
  expect not may_save("ann", "out", same, importer_id: "rival")
}

test "only an agent can move a container, and it arrives full" {
  (user_id, same) = (each("ann", "bo", "agent"), sample_container("A", 10, none))
  expect may_save(user_id, "out", same, importer_id: "rival") == (user_id == "agent")
  expect not may_save(user_id, "out", Container { ..same, emptied: feb(20) }, importer_id: "rival")
}

test "only an importer's own people can say which containers it has emptied" {
  emptied = Container { ..sample_container("A", 10, none), emptied: feb(20) }
  expect may_save("ann", "out", emptied)
  expect not may_save(each("bo", "agent"), "out", emptied)
}

test "nobody is charged twice for the same container on the same day" {
  expect may_save("agent", "new", sample_container("B", 16, none))
  expect may_save("agent", "new", sample_container("A", 5, 9))
  expect not may_save("agent", "new", sample_container("B", each(5, 15), none))
  expect not may_save("agent", "new", sample_container("A", 5, 10))
}

test "a landing or a return isn't recorded ahead of time" {
  expect may_save("agent", "new", sample_container("C", 20, 20))
  expect not may_save("agent", "new", sample_container("C", 21, none))
  expect not may_save("agent", "out", sample_container("A", 10, 21))
  expect not may_save("agent", "out", sample_container("A", 21, none))
}

test "every change to a container is in its history" {
  expect not is_allowed("agent", db => db.containers.remove("out"))
}

test "the history says who made each change, and is never rewritten" {
  expect not is_allowed("agent", db => db.history.remove(db.history.all().keys()[0]))
  forged = container.Event { at: Moment.epoch(), user_id: "admin", change: :emptied }
  expect not is_allowed("agent", db => db.history.put(("out", "z"), Private("acme", forged)))
  own = Private("acme", container.Event { ..forged, user_id: "agent", change: :removed })
  expect is_allowed("agent", db => db.history.put(("out", "z"), own))
  expect not is_allowed("agent", db => db.history.put(db.history.all().keys()[0], own))
}

test "only an agent can take a container's history past its limit" {
  // The sample's container already has one line.
  expect may_add_lines("ann", "out", 99) and may_add_lines("agent", "out", 100)
  expect not may_add_lines("ann", "out", 100) and not may_add_lines("ann", "nothing", 1)
}

fn may_add_lines(user_id: Str, id: Str, count: Int) -> Bool {
  line = Private("acme", container.Event { at: Moment.epoch(), user_id, change: :emptied })
  is_allowed(user_id, db => {
    for i in 0..count { db.history.put((id, "z{i}"), line) }
  })
}
