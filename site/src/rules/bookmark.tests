const a_to_b = Update { from: "a", to: "b" }
const dropped = Update { from: "a", to: "a" }

test "a bookmark follows its card through updates, whether or not they're saved" {
  var log = UpdateLog()
  (card, other) = (log.bookmark("a"), log.bookmark("x"))
  log.add(a_to_b)
  log.mark_saved()
  log.add(Update { from: "b", to: "c" })
  expect log.shown_code(card) == "c"
    and log.stored_code("c") == "b"
    and log.shown_code(other) == "x"
}

test "a bookmark stays with its card when a waiting update is dropped" {
  var log = UpdateLog()
  log.add(a_to_b)
  card = log.bookmark("b")
  log.forget_waiting()
  log.add(dropped)
  expect log.shown_code(card) == "a"
}

test "an old floor's new card has a bookmark of its own" {
  var log = UpdateLog()
  first = log.bookmark("a")
  log.add(a_to_b)
  if each(true, false) { log.mark_saved() }
  second = log.bookmark("a")
  log.add(Update { from: "a", to: "c" })
  expect log.shown_code(first) == "b" and log.shown_code(second) == "c"
}
