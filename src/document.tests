const morning: Str = embed "../examples/morning.json"

const compact = `{"round":["Zoë","B"],"times":[[0,100000000000000000],[]],"stops":[{"name":"Zoë",`
  + `"pickup":7},{"after":["Zoë"],"delivery":0,"name":"B"}],"start_load":10,"capacity":9}`

// The small reader may give up, but what it does read is what the library would.
fn expect_same_document(source: [u8]) {
  ordinary = read_ordinary(source) catch _ { return }
  expect ordinary == plain_decode(source)
}

test "an ordinary file doesn't need the library" {
  source = each(morning, compact[..])
  expect read_ordinary(source) == plain_decode(source)
  expect decode(source) == plain_decode(source)
}

test "anything unusual is left to the library" {
  (given, changed) = each(
    (`"B"`, `"\u0042"`),
    (`"B"`, "\"B\t\""),
    (`"pickup":7`, `"pickup":null`),
    (`"pickup":7`, `"pickup":07`),
    (`"pickup":7`, `"pickup":-0`),
    (`"pickup":7`, `"pickup":7.0`),
    (`"pickup":7`, `"pickup":7e0`),
    (`"pickup":7`, `"pickup":100000000000000001`),
    (`"pickup":7`, `"pickup":7,`),
    (`"pickup":7`, `"pickup":7,"pickup":7`),
    (`"delivery":0`, `"delivery":0,"delivery":0`),
    (`"delivery":0`, `"name":"B"`),
    (`"delivery":0`, `"after":[]`),
    (`,"name":"B"`, ""),
    (`,"capacity":9`, ""),
    (`,"start_load":10`, ""),
    (`9}`, `9,"capacity":9}`),
    (`9}`, `9,"start_load":9}`),
    (`9}`, `9,"stops":[]}`),
    (`9}`, `9,"times":[]}`),
    (`9}`, `9,"round":[]}`),
    (`9}`, "9}\u{0}"),
    (`{"round"`, "\u{feff}\{\"round\""),
  )
  source = compact.replace(given, changed)
  expect read_ordinary(source) fails Unusual {}
  _ = decode(source) catch _ { return }
}

test "a missing list or a name that isn't UTF-8 is refused" {
  source = each(
    copy `{"capacity":1,"start_load":0,"times":[]}`.bytes,
    copy `{"capacity":1,"start_load":0,"stops":[]}`.bytes,
    compact.bytes.replace("B", [u8(0xff)]),
  )
  expect decode(source) fails json.Error { .. }
}

test "a file with any one byte changed, added or removed is read as the library reads it" {
  at = each(0..compact.size)
  expect_same_document(compact.bytes[..at])
  expect_same_document(compact.bytes[..at] + compact.bytes[at + 1..])
  for byte in concat([" \t\n\r\u{c}\u{0}\u{7f}019-+.e,:[]\{}\"\\/a", [u8(0x80), 0xc3, 0xff]]) {
    expect_same_document(concat([compact.bytes[..at], [byte], compact.bytes[at..]]))
    expect_same_document(concat([compact.bytes[..at], [byte], compact.bytes[at + 1..]]))
  }
}

test "any document that's written out is read as the library reads it" (document: Document) {
  expect_same_document(json.encode(document))
}
