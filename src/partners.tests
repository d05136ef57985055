// Each sentence is given as its last mark. Returns each new one's partner, or _ for none.
fn chosen(pictured: Str, new: Str) -> Text {
  choose(pictured.bytes.map(mark => mark == '?'), new.bytes.map(mark => mark == '?'))
    .map(partner => if partner is some(at) { "{at}" } else { "_" })
    .join("")
}

test "lines with as many sentences pair in order, whatever their kinds" {
  expect chosen("!?!", each("!?!", "?!?", "???")) == "012"
}

test "otherwise the last takes the last, whatever its kind" {
  expect chosen("!?", each("?", "!")) == "1"
  expect chosen("!!!", "!?") == "02"
}

test "each other takes the nearest of its kind, and the earlier on a tie" {
  expect chosen("!?", "?!?") == "101"
  expect chosen("!!!", "!!!!!") == "01222"
  expect chosen("?!?!", "!?!") == "103"
  expect chosen("?!!?!", "!!?!") == "1134"
}

test "a sentence has no partner if the picture has none of its kind" {
  expect chosen("?", "!?") == "_0"
  expect chosen("!!", "!?!") == "0_1"
}
