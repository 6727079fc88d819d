// In a pattern, each * is a gap.
fn fit(pattern: Str, reading: Str) -> List<Size>? {
  only_fit(pattern.split('*').map(anchor => copy anchor.bytes), reading)
}

test "the only way to place the anchors is found" {
  expect fit("*b*", "abc") == [0, 1, 3]
  expect fit("a*c*e", "abbcde") == [0, 3, 5]
  expect fit("*", "abc") == [0, 3]
  expect fit("abc", "abc") == [0]
}

test "the first and last anchors are held at the ends" {
  expect fit("a*a", "aaaa") == [0, 3]
  expect fit(each("b*", "*b", "ab", "bc"), "abc") is none
}

test "a gap is never empty" {
  expect fit("*a*", "aaa") == [0, 1, 3]
  expect fit(each("*a*", "a*b", "*ab", "ab*"), "ab") is none
}

test "there's no answer if an anchor could go in two places" {
  expect fit("*b*", "abbc") is none
  expect fit("*aa*", "xaaax") is none
  expect fit("*a*a*", "xaxaxax") is none
}

test "a second place doesn't count if it leaves no room for a later anchor" {
  expect fit("*a*b*", "xaxbxax") == [0, 1, 3, 7]
}
