import ./helpers/shorthand { pair_of }

test "a code gives its pair back, and only with its key" (ids: (u32, u32), labels: (Label, Label)) {
  pair = Pair.between(
    Edge { fragment: ids.0, label: labels.0 },
    Edge { fragment: ids.1, label: labels.1 },
  ) else return
  code = code_of("one key", pair)
  expect code.size == 96 and pair_for("one key", code) == pair
  expect pair_for("another key", code) is none
}

test "the longest labels fit" {
  pair = Pair {
    first: Edge { fragment: 1, label: "𒀀𒀁𒀂" },
    second: Edge { fragment: 2, label: "𒀃𒀄𒀅" },
  }

  expect pair_for("a key", code_of("a key", pair)) == pair
}

test "a code that's mistyped or cut short finds no test" {
  code = code_of("a key", pair_of("7A-8C"))
  for at in 0..code.size {
    mistyped = "{code[..at]}{if code[at] == '0' { 1 } else { 0 }}{code[at + 1..]}"
    expect pair_for("a key", mistyped) is none and pair_for("a key", code[..at]) is none
  }
}

// A result makes one test public, and its code may be in the same history.
test "the codes of two tests that share an edge don't look alike" {
  one = code_of("a key", pair_of("7A-8C"))
  other = code_of("a key", each(pair_of("7A-8D"), pair_of("6A-8C")))
  for at in 0..one.size by 4 { expect one[at..at + 4] != other[at..at + 4] }
}
