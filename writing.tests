import ./tests/shorthand { segments_of }

fn written(text: Str, notation: Notation = aozora) -> Text { write(segments_of(text), notation) }

const cat = "⟨吾輩/わがはい⟩は一番⟨獰悪/どうあく⟩な⟨黒い猫/くろいねこ⟩だ"

test "a base gets a marker just where it needs one" {
  expect write(segments_of(cat))
    == "吾輩《わがはい》は一番｜獰悪《どうあく》な｜黒い猫《くろいねこ》だ"
  expect written(cat, square_brackets)
    == "吾輩[わがはい]は一番｜獰悪[どうあく]な｜黒い猫[くろいねこ]だ"
  expect written("⟨東/とう⟩⟨京/きょう⟩") == "東《とう》京《きょう》"
  expect written("⟨☆/ほし⟩", braces) == `｜☆{ほし}`
  expect write([]) == ""
}

test "every base gets a marker, if the caller asks" {
  expect write(segments_of(cat), marks_every_base: true)
    == "｜吾輩《わがはい》は一番｜獰悪《どうあく》な｜黒い猫《くろいねこ》だ"
}

test "a stray bar earlier on its line gives a base a marker" {
  expect written("a|b の⟨猫/ねこ⟩と⟨犬/いぬ⟩") == "a|b の｜猫《ねこ》と犬《いぬ》"
  expect written("|⟨猫/ねこ⟩") == "|｜猫《ねこ》"
  expect written("| ⟨猫/ねこ⟩ |") == "| 猫《ねこ》 |"
  expect written("a|b\n⟨猫/ねこ⟩") == "a|b\n猫《ねこ》"
}

test "plain segments are written as one text, without their readings" {
  expect write(align("消しゴム", "けしごむ")) == "消《け》しゴム"
  expect write([plain("一"), plain(""), plain("番"), annotated("猫", "ねこ")]) == "一番｜猫《ねこ》"
}

test "a reading is written with the spaces at its ends" {
  expect write([annotated("猫", " ねこ ")], aozora) == "猫《 ねこ 》"
}

test "parentheses need kanji or a marker, and a phonetic reading" {
  expect written("⟨cat/キャット⟩", parentheses) == "｜cat(キャット)"
  expect written("⟨猫/cat⟩", parentheses) fails WriteError { problem: :reading, segment: 0 }
  expect written("⟨cat/キャット⟩", web_novel) == "cat《キャット》"
  expect written("⟨猫/cat⟩", web_novel) == "猫《cat》"
}

test "plain text that would start a note is refused" {
  expect written("彼は《炎》と猫(オス)を東京(1964年)で⟨見/み⟩た") fails WriteError {
    problem: :plain_text,
    segment: 0,
  }

  expect write([plain("猫"), plain("(オ"), plain("ス)")], parentheses) fails WriteError {
    problem: :plain_text,
    segment: 1,
  }

  expect write([annotated("猫", "ねこ"), plain("の"), plain(""), plain("《")]) fails WriteError {
    problem: :plain_text,
    segment: 3,
  }

  expect written("東京(1964年)だ(たぶん)", parentheses) == "東京(1964年)だ(たぶん)"
}

test "a base that wouldn't read back is refused" {
  base = each("", " ", " 猫", "黒\n猫", "猫\r", "a|b", "｜猫", "猫|", "猫《", "《猫》")
  expect write(
    [plain("の"), annotated(base, "エービー")],
    each(aozora, web_novel),
    each(false, true),
  ) fails WriteError { problem: :base, segment: 1 }
}

test "a base may hold bars and brackets that do nothing" {
  expect written("⟨a| b》(x) /エービー⟩", web_novel) == "｜a| b》(x) 《エービー》"
  expect written("⟨猫|/ねこ⟩", web_novel) fails WriteError { problem: :base, segment: 0 }
  expect written("⟨ね(こ)/猫⟩", web_novel) fails WriteError { problem: :base, segment: 0 }
}

test "a reading that wouldn't read back is refused" {
  reading = each("", " \u{3000}", "ね\nこ", "ね\rこ", "ね[こ", "ね]こ", "ね［こ", "ね］こ")
  expect write([annotated(each("猫", "黒い猫"), reading)], square_brackets) fails WriteError {
    problem: :reading,
    segment: 0,
  }

  expect written("⟨猫/ね］こ⟩") == "猫《ね］こ》"
}

test "the first segment at fault is reported, and its base before its reading" {
  expect written("⟨ 猫/ね》⟩") fails WriteError { problem: :base, segment: 0 }
  expect written("⟨a|b/cat⟩", parentheses) fails WriteError { problem: :base, segment: 0 }
  expect written("の⟨猫/⟩《⟨/いぬ⟩") fails WriteError { problem: :reading, segment: 1 }
  expect written("《⟨/⟩") fails WriteError { problem: :plain_text, segment: 0 }
}

test "plain text that only one notation can escape changes which segment is the first at fault" {
  text = "⟨猫/ねこ⟩犬(オス)⟨ 鳥/とり⟩"
  expect written(text, parentheses) fails WriteError { problem: :plain_text, segment: 1 }
  expect written(text, web_novel) fails WriteError { problem: :base, segment: 2 }
}

test "a refusal says which segment, and why" {
  expect "{WriteError { problem: :base, segment: 2 }}"
    == "segment 2: the base wouldn't read back in this notation"
  expect "{WriteProblem.reading}" == "the reading wouldn't read back in this notation"
  expect "{WriteProblem.plain_text}"
    == "the plain text has a bracket that would start a note, and can't be escaped"
}

test "a notation may lack markers, or brackets" {
  bare = Notation { ..parentheses, markers: [] }
  expect written("お⟨茶/ちゃ⟩", bare) == "お茶(ちゃ)"
  expect written(each("一番⟨猫/ねこ⟩", "の⟨cat/cat⟩"), bare) fails WriteError {
    problem: :base,
    segment: 1,
  }

  expect write(segments_of("お⟨茶/ちゃ⟩"), bare, marks_every_base: true) fails WriteError {
    problem: :base,
    segment: 1,
  }

  expect written("《猫》", Notation { brackets: [] }) == "《猫》"
  expect written("⟨猫/ねこ⟩", Notation { brackets: [] }) fails WriteError {
    problem: :reading,
    segment: 0,
  }
}

test "a caller's long symbols never run into their neighbors" {
  own = Notation { brackets: [Brackets { open: "((", close: "))" }], markers: ["|", "||"] }
  expect written("(⟨(汉/(hàn⟩)", own) == "(|(汉(((hàn)))"
  expect written("⟨汉(/hàn⟩", own) fails WriteError { problem: :base, segment: 0 }
  expect written("⟨汉/hàn)⟩", own) fails WriteError { problem: :reading, segment: 0 }
  expect written("a|⟨汉/hàn⟩", own) fails WriteError { problem: :base, segment: 1 }
  expect write([plain("a("), plain("(b")], own) fails WriteError {
    problem: :plain_text,
    segment: 0,
  }
}

test "a caller's marker may be a space" {
  spaced = Notation { ..square_brackets, markers: [" "] }
  expect written("⟨猫/ねこ⟩と ⟨犬/いぬ⟩の⟨お茶/おちゃ⟩", spaced)
    == "猫[ねこ]と  犬[いぬ]の お茶[おちゃ]"
}

test "plain text is escaped where it would start a note" {
  expect written("彼は《炎》と猫(オス)を東京(1964年)で⟨見/み⟩た", web_novel)
    == "彼は｜《炎》と猫｜(オス)を東京(1964年)で見《み》た"
  expect write([plain("猫"), plain("(オ"), plain("ス)")], web_novel) == "猫｜(オス)"
  expect written("《《そうだ（たぶん）", web_novel) == "｜《｜《そうだ（たぶん）"
}

test "straight after a note, a bracket is escaped, but parentheses start no note and aren't" {
  segments = segments_of("⟨炎/ほのお⟩《剣》と⟨黒い猫/くろいねこ⟩(オス)")
  expect write(segments, web_novel, marks_every_base: true)
    == "｜炎《ほのお》｜《剣》と｜黒い猫《くろいねこ》(オス)"
}

test "plain parentheses with a no-break space among their kana would start a note" {
  expect written("猫(ね\u{a0}こ)", web_novel) == "猫｜(ね\u{a0}こ)"
  expect written("猫(ね\u{a0}こ)", parentheses) fails WriteError {
    problem: :plain_text,
    segment: 0,
  }
}

test "a bar of the text's own isn't taken for an escape" {
  expect written("|(ねこ)と｜《と|(1964年)", web_novel) == "|｜(ねこ)と｜｜《と|(1964年)"
}

test "a stray bar does nothing after an escape" {
  expect written("｜黒い《⟨猫/ねこ⟩", web_novel) == "｜黒い｜《猫《ねこ》"
  expect written("a|bそう(ね)だ(たぶん)", web_novel) == "a|bそう｜(ね)だ(たぶん)"
}

test "a caller's notation is escaped with its own marker, if that reads back" {
  own = Notation {
    brackets: [Brackets { open: "((", close: "))" }],
    markers: ["^", "^^"],
    has_escapes: true,
  }

  expect written("f(((x)))", own) == "f^(((x)))"
  expect write([plain("(("), plain("^"), plain("((")], own) fails WriteError {
    problem: :plain_text,
    segment: 2,
  }

  expect written("《", Notation { ..web_novel, markers: [] }) fails WriteError {
    problem: :plain_text,
    segment: 0,
  }
}

test "a bracket that would run from plain text into a base is parted by a marker" {
  tags = Notation {
    brackets: [Brackets { open: "<r", close: ">" }],
    has_escapes: each(false, true),
  }

  expect written("<⟨red/レッド⟩", tags) == "<｜red<rレッド>"
  expect written("<⟨red/レッド⟩", Notation { ..tags, markers: [] }) fails WriteError {
    problem: :base,
    segment: 1,
  }
}

test "a note is refused if the text after it would change how it's read" {
  kana = Notation {
    brackets: [Brackets { open: "カ", close: "キ" }] + parentheses.brackets,
    markers: [],
  }

  expect written("猫(⟨ね/こ⟩", kana) == "猫(ねカこキ"
  expect written("猫(⟨ね/こ⟩)", kana) fails WriteError { problem: :base, segment: 1 }
}
