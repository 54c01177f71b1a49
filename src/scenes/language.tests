// The language of definitions, from a client's line to its result.
import json
import server/scenarios
import ../main { compared, send, with_server }
import ../wire { answer, compare, compatible, define, done, failed, request_for, they_reject }

with scenarios

// Which definitions are the same

test "a definition is the same in any order, and differs in any detail" {
  with_server(() => {
    expect send("ann", define(1, "a", `{x: int, y?: <p | q: [a]>}`)) == [done(1)]
    expect send("ann", define(2, "a", `{y?: <q: [a] | p>, x: int}  # reordered`)) == [done(2)]
    for other in [
      `{x: int, y: <p | q: [a]>}`,
      `{x: int, y?: <p | q: [a]>, ...}`,
      `{x: int(0..), y?: <p | q: [a]>}`,
      `{x: int, y?: <p | q: [b]>}`,
      `{x: int, y?: <q: [a]>}`,
    ] {
      expect send("ann", define(3, "a", other))
        == [failed(3, 2, "a already has another definition")]
    }
  })
}

test "zeros that end a fraction don't change a definition, but its places do" {
  with_server(() => {
    expect send("ann", define(1, "a", "decimal(1, 1.5..)")) == [done(1)]
    expect send("ann", define(2, "a", "decimal(1, 1.50..)")) == [done(2)]
    expect send("ann", define(3, "a", "decimal(2, 1.5..)"))
      == [failed(3, 2, "a already has another definition")]
  })
}

test "a definition may be repeated with its labels written another way" {
  with_server(() => {
    expect send("ann", define(1, "a", `{id: int, "a/b": bool}`)) == [done(1)]
    expect send("ann", define(2, "a", `{"a\/b": bool, "\u0069d": int}`)) == [done(2)]
    expect send("ann", define(3, "a", `{"ID": int, "a/b": bool}`))
      == [failed(3, 2, "a already has another definition")]
  })
}

// Which definitions are invalid

test "a definition that misuses null, a decimal, a map or a tag is invalid" {
  with_server(() => {
    for source in [
      "int or text",
      "decimal",
      "decimal(0)",
      "decimal(19)",
      "decimal(1, 0.25..1)",
      "decimal(1, ..9223372036854775807.1)",
      `{id: int, *: text}`,
      "<a: int> by type",
      "<a: other> by type",
      `<a: {type: text}> by type`,
    ] {
      expect json.parse(send("ann", define(1, "a", source))[0]).at("error").at("code").int() == 1
    }
  })
}

test "a definition with a bad label is invalid" {
  with_server(() => {
    for source in [
      `{id: int, "id": int}`,
      `<a: {"type": text}> by type`,
      `{"a: int}`,
      `{"\x41": int}`,
      `<"\ud83d">`,
      `{a: "other"}`,
      "<\"a\tb\">",
      "<{"a".repeat(65)}>",
      "<\"{"a".repeat(257)}\">",
    ] {
      expect json.parse(send("ann", define(1, "a", source))[0]).at("error").at("code").int() == 1
    }

    for letter in ["é", `\u00e9`] {
      expect send("ann", define(2, "a", "<\"{letter.repeat(256)}\">")) == [done(2)]
    }
  })
}

test "half a surrogate pair in the line's own JSON spoils a label, but not a comment" {
  half = each(`\ud83d`, `\uDE00`, `\\\\\ud83d`, `\ud83d\ud83d\ude00`)
  complaint = "expected a JSON string, without half a surrogate pair, on line 1, column 2"
  with_server(() => {
    expect send("ann", define(1, "a", `<"%">`).replace("%", half)) == [failed(1, 1, complaint)]
    request = request_for("a", send("ann", compare(2, "a", "a")))
    expect send("ann", answer(request, `<"%">`).replace("%", half))
      == [failed(2, 5, "a is unavailable: {complaint}")]

    line = define(3, "a", `<"&\\ud83d"> # %`).replace("&", `\ufffd\ud7ff\ud83d\ude00`)
    expect send("ann", line.replace("%", half)) == [done(3)]
    expect send("ann", define(4, "a", `<"\ufffd\ud7ff😀\\ud83d">`)) == [done(4)]
  })
}

// Comments

test "a carriage return doesn't end a comment" {
  with_server(() => {
    expect compared("int # the count\ror null", "int") == compatible(3)
  })
}

test "a newline after it does" {
  with_server(() => {
    expect compared("int # the count\r\nor null", "int")
      == they_reject(3, "null", "$", "the reader expects a whole number")
  })
}

// Names

test "a type's own word isn't a name, but `or` and `by` are" {
  with_server(() => {
    for word in ["null", "decimal"] {
      expect send("ann", define(1, word, "bool"))
        == [failed(1, -32602, `"params.name": must be a name such as acme/order@2`)]
    }

    expect send("ann", define(2, "or", "by") + define(3, "by", `{null: or, by: <decimal | null>}`))
      == [done(2), done(3)]
  })
}

test "a name before `or null` is asked for once" {
  with_server(() => {
    expect send("ann", define(1, "chain", `{next: chain or null}`)) == [done(1)]
    expect send("ann", define(2, "theirs", `{next: last or null}`)) == [done(2)]
    request = request_for("last", send("ann", compare(3, "chain", "theirs")))
    expect send("ann", answer(request, `{next: null}`)) == [
      they_reject(3, `{"next":{"next":{"next":null}}}`, "$.next.next", "the reader expects null"),
    ]
  })
}

test "a name in a map or a tagged case is asked for once" {
  source = each(`{*: part}`, `<a: {x: part} | b: {y?: part}> by type`)
  with_server(() => {
    expect send("ann", define(1, "whole", source)) == [done(1)]
    request = request_for("part", send("ann", compare(2, "whole", "whole")))
    expect send("ann", answer(request, "decimal(2)")) == [compatible(2)]
  })
}

// Labels in quotes

test "a field's label may be in quotes" {
  ours = `{"@type": <order>, "unit price": int(0..100)}`
  with_server(() => {
    expect compared(ours, ours.replace("100", "99")) == they_reject(
      3,
      `{"@type":"order","unit price":100}`,
      `$["unit price"]`,
      "the reader expects a whole number that's from 0 to 99",
    )
  })
}

test "a case's label may be in quotes" {
  with_server(() => {
    expect compared(`<"text/csv" | "application/json">`, `<"application/json">`)
      == they_reject(3, `"text/csv"`, "$", "the reader has no such case")
  })
}

test "a tag may be in quotes" {
  ours = `<"order.created": {id: int(7..7)} | "order.paid"> by "@type"`
  with_server(() => {
    expect compared(ours, `<"order.paid"> by "@type"`) == they_reject(
      3,
      `{"@type":"order.created","id":7}`,
      `$["@type"]`,
      "the reader has no such case",
    )
  })
}

test "a position doesn't depend on how its labels were written" {
  with_server(() => {
    expect compared(`{"a.b": {"c": [int(0..9)]}}`, `{"a\u002eb": {c: [int(0..8)]}}`) == they_reject(
      3,
      `{"a.b":{"c":[9]}}`,
      `$["a.b"].c[0]`,
      "the reader expects a whole number that's from 0 to 8",
    )
  })
}

test "a reason gives a label as a JSON string" {
  with_server(() => {
    expect compared(`{"say \"hi\" #1"?: int(7..7)}`, `{}`) == they_reject(
      3,
      `{"say \"hi\" #1":7}`,
      "$",
      `the reader doesn't know the field "say \"hi\" #1"`,
    )
  })
}

test "labels with the same code points are compatible" {
  (ours, theirs) = each((`<"é">`, `<"\u00e9">`), (`<"😀">`, `<"\ud83d\ude00">`))
  with_server(() => { expect compared(ours, theirs) == compatible(3) })
}

test "labels that only look alike aren't" {
  with_server(() => {
    reply = json.parse(compared(`<"é">`, `<"e\u0301">`))
    for direction in ["they_read_ours", "we_read_theirs"] {
      expect not reply.at("result").at(direction).at("readable").bool()
    }
  })
}
