const sortly = Service { firm: "sortly", purpose: "complaints" }
const triage = Service { firm: "triage", purpose: "complaints" }

fn board_with(jobs: [(Str, Service)]) -> Board {
  var board = new()
  for (id, service) in jobs { board.post(Job { id, service, entries: [] }) }
  board
}

test "a service's jobs are taken oldest first, once each, unless they were withdrawn" {
  var board = board_with([("a", triage), ("b", sortly), ("c", sortly), ("d", sortly)])
  expect board.withdraw("c") is none
  expect board.take_next(sortly)?.id == "b"
  expect board.take_next(sortly)?.id == "d"
  expect board.take_next(sortly) is none
}

test "a job has one outcome, and only between being taken and being withdrawn" {
  var board = board_with([("a", sortly)])
  expect not board.settle("a", :abandoned)

  _ = board.take_next(sortly)
  expect not board.is_settled("a")
  expect board.settle("a", :answered(Map())) and board.is_settled("a")
  expect not board.settle("a", :abandoned)

  expect board.withdraw("a") == :answered(Map())
  expect not board.settle("a", :abandoned) and board.taken.is_empty()
}
