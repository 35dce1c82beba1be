fn offered(id: Str, name: Str) -> Candidate { Candidate { id, name, is_offered: true } }

fn id_for(candidates: [Candidate], typed: Str) -> Text? {
  :known(found) = Entry.typed(typed).matched(candidates) else return none
  found.id
}

test "namesakes come before a longer name, and neither is taken without being picked" {
  board = [offered("1", "Alfred Smith"), offered("2", "Ed Smith"), offered("3", "ED SMITH")]
  expect options_for(board, "ed smith").map(it => it.value) == ["2", "3", "1"]
  expect id_for(board, "ed smith") is none
}

test "a name that's on offer comes before an archived one, which is still found" {
  archived = Candidate { id: "1", name: "Bank", is_offered: false }
  expect id_for([archived, offered("2", "BANK")], "Bank") == "2"
  expect id_for([archived, offered("2", "Allied Bank")], "Bank") == "1"
}
