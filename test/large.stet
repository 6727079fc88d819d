// Runs large and hostile inputs through the built package. Each takes about a second or less, and
// would take many minutes if the work grew with the square of its size. A slower build can be given
// a smaller number of repeats, as its argument.
import ruby
import ./timing { check }

fn is_all_plain(text: Str, notation: ruby.Notation = ruby.web_novel) -> Bool {
  ruby.parse(text, notation) == [ruby.plain(text)]
}

fn is_rewritten(text: Str, notation: ruby.Notation = ruby.web_novel) -> Bool {
  ruby.write(ruby.parse(text, notation), notation) == text
}

fn stays_whole(word: Str, reading: Str) -> Bool {
  ruby.align(word, reading) == [ruby.annotated(word, reading)]
}

fn main() {
  count = match Env.args() {
    [] => 500_000
    [repeats, ..] => repeats.to_int() else panic("the argument isn't a number")
  }

  check("a shelf of books", () => {
    segments = ruby.parse("吾輩《わがはい》は｜黒い猫《くろいねこ》である。\n".repeat(count))
    segments.size == 4 * count
      and ruby.base_text(segments) == "吾輩は黒い猫である。\n".repeat(count)
  })

  check("one long base", () => ruby.parse("辻\u{e0100}".repeat(count) + "《つじ》").size == 1)
  check("parentheses that never close", () => is_all_plain("猫(（".repeat(count)))
  check("brackets of mixed width", () => {
    ruby.parse("猫(ねこ）犬（いぬ)".repeat(count), ruby.web_novel).size == 2 * count
  })

  check("asides on one line", () => is_all_plain("ねこ(ねこ)".repeat(count)))
  check("markers with no note", () => is_all_plain("｜猫(x)".repeat(count)))

  check("escapes in one plain segment", () => {
    ruby.parse("｜《猫｜(ねこ)".repeat(count), ruby.web_novel)
      == [ruby.plain("《猫(ねこ)".repeat(count))]
  })

  check("a table on one line", () => {
    ruby.base_text(ruby.parse("| | 猫《ねこ》 ".repeat(count))) == "| | 猫 ".repeat(count)
  })

  check("long symbols that overlap", () => {
    notation = ruby.Notation {
      brackets: [ruby.Brackets { open: "((", close: "))", is_also_prose: true }],
      markers: ["<|>", "|"],
    }

    is_all_plain("<|>猫(((".repeat(count), notation)
  })

  check("asides whose brackets are letters", () => {
    letters = ruby.Brackets { open: "カ", close: "キ", is_also_prose: true }
    is_all_plain("カネキ".repeat(count), ruby.Notation { brackets: [letters] })
  })

  check("a fault on the last line", () => {
    _ = ruby.parse("猫《ねこ》\r\n".repeat(count) + "。《ねこ》") catch e {
      return e.problem == :no_base and e.line == count + 1 and e.column == 2
    }

    false
  })

  check(
    "writing a shelf of books",
    () => is_rewritten("吾輩《わがはい》は｜黒い猫《くろいねこ》である。\n".repeat(count)),
  )
  check("writing one line of kanji", () => is_rewritten("一番｜獰悪《どうあく》".repeat(count)))
  check(
    "writing one long base",
    () => is_rewritten("猫｜" + "辻\u{e0100}".repeat(count) + "《つじ》"),
  )
  check("writing parentheses that never close", () => is_rewritten("(（ねこ《ネコ》".repeat(count)))

  check("escaping many plain segments", () => {
    segments = List.filled_by(3 * count, i => ruby.plain(["《猫(ね", "", "こ)"][i % 3]))
    ruby.write(segments, ruby.web_novel) == "｜《猫｜(ねこ)".repeat(count)
  })

  check("many segments at fault", () => {
    segments =
      List.filled_by(count, i => ruby.annotated("猫", if i < count / 2 { "ねこ" } else { "《" }))
    _ = ruby.write(segments) catch e { return e.problem == :reading and e.segment == count / 2 }
    false
  })

  check("one letter with many marks", () => {
    letter = "か" + "\u{301}\u{3099}".repeat(count)
    ruby.align("木{letter}", "き{letter}") == [ruby.annotated("木", "き"), ruby.plain(letter)]
  })

  check(
    "many anchors",
    () => ruby.align("木の".repeat(count), "きの".repeat(count)).size == 2 * count,
  )
  check("many signs in one guide", () => {
    ruby.align("木、".repeat(count), "き、".repeat(count)).size == 2 * count
  })

  check("many signs in one plain segment", () => {
    ruby.align("a ".repeat(count), "a\u{3000}".repeat(count)).size == 1
  })

  check("a last sign that differs", () => {
    stays_whole("木、".repeat(count) + "！", "き、".repeat(count) + "？")
  })

  check("many spaces at a guide's ends", () => {
    spaces = " \u{3000}".repeat(count)
    segments = ruby.align("{spaces}木{spaces}", "{spaces}{spaces}き")
    segments.size == 3 and segments[1] == ruby.annotated("木", "き")
  })

  check("many spaces beside a sign, and between words", () => {
    spaces = " ".repeat(count)
    ruby.align("木{spaces}、{spaces}木{spaces}木", "き、き{spaces}き").size == 5
  })

  check("many guides to trim", () => {
    ruby.align("木 の".repeat(count), " きの".repeat(count)).size == 2 * count + 1
  })

  check("many trimmed guides in one plain segment", () => {
    ruby.align("a の".repeat(count), " aの".repeat(count)).size == 1
  })

  check("many spaces to ignore", () => {
    ruby.align("木の か".repeat(count), "き のか ".repeat(count)).size == 2 * count
  })

  check("many spaces in one run of kana", () => {
    ruby.align("の".repeat(count), "の ".repeat(count)).size == 1
  })

  check("many alignments once spaces are ignored", () => {
    stays_whole("木の".repeat(count) + "か", "の".repeat(3 * count) + " か")
  })

  check("many alignments", () => stays_whole("木の".repeat(count), "の".repeat(3 * count)))
  check("an anchor that nearly matches everywhere", () => {
    stays_whole("木{"の".repeat(count)}か木", "の".repeat(2 * count))
  })
}
