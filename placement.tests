// In a pattern, each * is a gap.
fn fit(pattern: Str, reading: Str) -> Fit {
  find_fit(pattern.split('*').map(anchor => copy anchor.bytes), reading)
}

test "the only way to place the anchors is found" {
  expect fit("*b*", "abc") == :only([0, 1, 3])
  expect fit("a*c*e", "abbcde") == :only([0, 3, 5])
  expect fit("*", "abc") == :only([0, 3])
  expect fit("abc", "abc") == :only([0])
}

test "the first and last anchors are held at the ends" {
  expect fit("a*a", "aaaa") == :only([0, 3])
  expect fit(each("b*", "*b", "ab", "bc"), "abc") is :nowhere
}

test "a gap is never empty" {
  expect fit("*a*", "aaa") == :only([0, 1, 3])
  expect fit(each("*a*", "a*b", "*ab", "ab*"), "ab") is :nowhere
}

test "there are several fits if an anchor could go in two places" {
  expect fit("*b*", "abbc") is :several
  expect fit("*aa*", "xaaax") is :several
  expect fit("*a*a*", "xaxaxax") is :several
}

test "a second place doesn't count if it leaves no room for a later anchor" {
  expect fit("*a*b*", "xaxbxax") == :only([0, 1, 3, 7])
}
