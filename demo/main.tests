import system { FakeLog, FakeStdout }

test "the demo prints the text, its reading and its HTML" {
  var stdout = FakeStdout.new()
  code = with Console = edit stdout, Log = FakeLog.new() { main() }
  expect code == 0
  expect stdout.out.utf8_lossy().lines() == [
    "吾輩は猫である。好きな食べ物は焼き魚。",
    "わがはいはねこである。好きなたべものはやきざかな。",
    "<p><ruby>吾輩<rt>わがはい</rt></ruby>は<ruby>猫<rt>ねこ</rt></ruby>である。好きな"
      + "<ruby>食<rt>た</rt></ruby>べ<ruby>物<rt>もの</rt></ruby>は"
      + "<ruby>焼<rt>や</rt></ruby>き<ruby>魚<rt>ざかな</rt></ruby>。</p>",
  ]
}
