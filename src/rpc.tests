// What a line with those members means. An empty one is left out.
fn meaning(members: [Str]) -> Input? {
  present = members.filter(member => not member.is_empty()).join(",")
  parse(`{"jsonrpc":"2.0","params":{"name":"a"},` + present + "}") catch _ { none }
}

test "a client may write every member of both calls and answers in each of its lines" {
  id = each(`"id":5`, `"id":"five"`, `"id":null`, `"other":5`)
  (method, is_string) = each(
    (`"method":"forget"`, true),
    (`"method":""`, true),
    (`"method":null`, false),
    (`"method":7`, false),
  )

  result = each("", `"result":null`, `"result":false`, `"result":{"definition":"int"}`)
  error = each("", `"error":null`, `"error":"no"`, `"error":{"code":1,"message":"no"}`)
  whole = meaning([id, method, result, error])
  if is_string and [result, error].all(it => it.is_empty() or it.ends_with(":null")) {
    expect whole is some(:call(_, _)) and whole == meaning([id, method])
  } else {
    expect whole is not some(:call(_, _)) and whole == meaning([id, result, error])
  }
}
