fn offered(id: Str, name: Str) -> Candidate { Candidate { id, name, is_offered: true } }

test "namesakes come before a longer name, and neither is taken without being picked" {
  board = [offered("1", "Alfred Smith"), offered("2", "Ed Smith"), offered("3", "ED SMITH")]
  expect options_for(board, "ed smith").map(it => it.value) == ["2", "3", "1"]
  expect find(board, "ed smith") is none
}

test "a name that's on offer comes before an archived one, which is still found" {
  archived = Candidate { id: "1", name: "Bank", is_offered: false }
  expect find([archived, offered("2", "BANK")], "Bank")?.id == "2"
  expect find([archived, offered("2", "Allied Bank")], "Bank")?.id == "1"
}
