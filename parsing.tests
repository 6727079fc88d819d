import ./tests/shorthand { shown }

test "a note belongs to the run of one script before it" {
  expect parse("吾輩《わがはい》は猫《ねこ》である")
    == [annotated("吾輩", "わがはい"), plain("は"), annotated("猫", "ねこ"), plain("である")]

  expect parse("熱いコーヒー《珈琲》") == [plain("熱い"), annotated("コーヒー", "珈琲")]
  expect parse("an API《エーピーアイ》") == [plain("an "), annotated("API", "エーピーアイ")]
}

test "a base stops at the note before it" {
  expect parse("漢《かん》字《じ》") == [annotated("漢", "かん"), annotated("字", "じ")]
}

test "text with no notes is one plain segment" {
  expect parse("") == []
  text = each("猫である", " \r\n\t", "閉じるだけ》", "猫[ねこ]")
  expect parse(text) == [plain(text)]
}

test "each notation reads its own brackets" {
  expected: List<Segment> = [plain("お"), annotated("茶", "ちゃ")]
  expect parse(each("お茶[ちゃ]", "お茶［ちゃ］"), square_brackets) == expected
  expect parse(each(`お茶{ちゃ}`, "お茶\u{ff5b}ちゃ\u{ff5d}"), braces) == expected
}

test "a note may have one bracket of each width" {
  expect parse("猫[ねこ］と犬［いぬ]", square_brackets)
    == [annotated("猫", "ねこ"), plain("と"), annotated("犬", "いぬ")]
  expect parse("猫\u{ff5b}ねこ}", braces) == [annotated("猫", "ねこ")]
  expect parse("漢字(かんじ）と東京（1964年)", each(parentheses, web_novel))
    == [annotated("漢字", "かんじ"), plain("と東京（1964年)")]
}

test "a reading may hold brackets of another shape, but not its own in the other width" {
  expect parse("漢字《かん(じ)》", web_novel) == [annotated("漢字", "かん(じ)")]
  expect parse("猫[［ねこ］]", square_brackets) fails ParseError {
    problem: :unclosed,
    line: 1,
    column: 2,
    ..,
  }
}

test "only its own closing bracket closes a pair that a caller describes" {
  own = Notation {
    brackets: [Brackets { open: "[", close: "]" }, Brackets { open: "［", close: "］" }],
  }

  expect parse("猫[ねこ］", own) fails ParseError { problem: :unclosed, .. }
  expect parse("猫[［ねこ］]", own) == [annotated("猫", "［ねこ］")]
}

test "a caller's own brackets may be long, or the same at both ends" {
  own = Notation {
    brackets: [Brackets { open: "((", close: "))" }, Brackets { open: "/", close: "/" }],
  }

  expect parse("汉((hàn))字/zì/(x)", own)
    == [annotated("汉", "hàn"), annotated("字", "zì"), plain("(x)")]
}

test "the segments give back the text and its reading" {
  segments = parse(" 吾輩《わがはい》は\r\n猫《ねこ》。")
  expect base_text(segments) == " 吾輩は\r\n猫。"
  expect full_reading(segments) == " わがはいは\r\nねこ。"
}

test "a note with no base is an error" {
  text = each(
    "《ねこ》",
    "猫。《ねこ》",
    "猫 《ねこ》",
    "猫\n《ねこ》",
    "猫《ねこ》《ネコ》",
    "☆《ほし》",
  )
  expect parse(text) fails ParseError { problem: :no_base, .. }
}

test "a note with no reading is an error" {
  expect parse(each("猫《》", "猫《 \u{3000}》")) fails ParseError { problem: :no_reading, .. }
}

test "a reading keeps the spaces at its ends" {
  expect parse("猫《 ねこ 》", aozora) == [annotated("猫", " ねこ ")]
}

test "a note has to be closed on its line, before the next one opens" {
  text = each("猫《", "猫《ねこ", "猫《ね\nこ》", "猫《ね\rこ》", "猫《ねこと犬《いぬ》")
  expect parse(text) fails ParseError { problem: :unclosed, offset: 3, .. }
}

test "an error says where its note is" {
  line_break = each("\n", "\r\n", "\r")
  _ = parse("猫《ねこ》{line_break}{line_break}a。《いぬ》") catch e {
    expect e.offset == 19 + 2 * line_break.size
    expect "{e}" == "line 3, column 3: the note has no base"
    return
  }

  panic("the note was accepted")
}

test "a marker says where a base starts" {
  bar = each("｜", "|")
  expect parse("霧の{bar}ロンドン警視庁《ヤード》へ")
    == [plain("霧の"), annotated("ロンドン警視庁", "ヤード"), plain("へ")]
  expect parse("一番{bar}獰悪《どうあく》") == [plain("一番"), annotated("獰悪", "どうあく")]
  expect parse("{bar}☆《ほし》") == [annotated("☆", "ほし")]
  expect parse("{bar}New York 《 ニュー ヨーク》") == [annotated("New York ", " ニュー ヨーク")]
  expect parse("{bar} New York 《 ニュー ヨーク》") fails ParseError { problem: :no_base, .. }
}

test "a word with an okina needs a marker" {
  expect shown(parse("Hawai\u{2bb}i《ハワイ》", aozora)) == "Hawai\u{2bb}⟨i/ハワイ⟩"
  expect shown(parse("｜Hawai\u{2bb}i《ハワイ》", aozora)) == "⟨Hawai\u{2bb}i/ハワイ⟩"
}

test "a marker that starts no base is ordinary text" {
  expect parse("a|b｜") == [plain("a|b｜")]
  expect parse("a|b｜c猫《ねこ》") == [plain("a|b"), annotated("c猫", "ねこ")]
  expect parse("｜あの\nお茶《ちゃ》") == [plain("｜あの\nお"), annotated("茶", "ちゃ")]
  expect parse("猫《ね｜こ》と犬《いぬ》")
    == [annotated("猫", "ね｜こ"), plain("と"), annotated("犬", "いぬ")]
}

test "a marker with a blank straight after it is ordinary text" {
  expect parse("第一話 | 吾輩《わがはい》は猫")
    == [plain("第一話 | "), annotated("吾輩", "わがはい"), plain("は猫")]
  expect parse("| 猫《ねこ》 | 犬《いぬ》 |")
    == [plain("| "), annotated("猫", "ねこ"), plain(" | "), annotated("犬", "いぬ"), plain(" |")]
  expect parse("第一話 | はじまり（つづき）", web_novel) == [plain("第一話 | はじまり（つづき）")]
  expect parse("｜ 《ねこ》", web_novel) fails ParseError {
    problem: :no_base,
    line: 1,
    column: 3,
    ..,
  }
}

test "a marked base keeps its later spaces, and the bars before them" {
  expect parse("｜黒い| 猫《くろいねこ》") == [annotated("黒い| 猫", "くろいねこ")]
  expect parse("｜New York《ニューヨーク》") == [annotated("New York", "ニューヨーク")]
}

test "a marker serves one note" {
  expect parse("｜お茶《おちゃ》とお湯《ゆ》")
    == [annotated("お茶", "おちゃ"), plain("とお"), annotated("湯", "ゆ")]
}

test "a marker with nothing after it leaves the note with no base" {
  expect parse(each("｜《ねこ》", "猫｜《ねこ》", "猫｜ 《ねこ》")) fails ParseError {
    problem: :no_base,
    ..,
  }
}

test "a caller can choose the markers, or have none" {
  spaced = Notation { ..square_brackets, markers: [" "] }
  expect parse("あの お茶[おちゃ]", spaced) == [plain("あの"), annotated("お茶", "おちゃ")]
  expect parse("|お茶《ちゃ》", Notation { ..aozora, markers: [] })
    == [plain("|お"), annotated("茶", "ちゃ")]
}

test "a marker inside a longer one doesn't break it up" {
  long = each("<|>", "||", "<|", "|>")
  markers = each<List<Symbol>>([long, "|"], ["|", long])
  nested = Notation { ..square_brackets, markers }
  expect parse("あの{long}お茶[おちゃ]", nested) == [plain("あの"), annotated("お茶", "おちゃ")]
  expect parse("{long}あの|お茶[おちゃ]", nested)
    == [plain("{long}あの"), annotated("お茶", "おちゃ")]
  expect parse("{long} お茶[ちゃ]", nested) == [plain("{long} お"), annotated("茶", "ちゃ")]
}

test "a bar that looks like a marker is one, unless the notation leaves it out" {
  text = "a|b そうだ（たぶん）"
  expect parse(text, web_novel) == [plain("a"), annotated("b そうだ", "たぶん")]
  expect parse(text, Notation { ..web_novel, markers: ["｜"] }) == [plain(text)]
}

test "a long marker that overlaps the bracket leaves no base" {
  odd = Notation { ..square_brackets, markers: ["^["] }
  expect parse("猫^[ねこ]", odd) fails ParseError { problem: :no_base, .. }
}

test "parentheses are a note if they hold phonetic letters and follow kanji or a marker" {
  expect parse(each("お茶(ちゃ)", "お茶（ちゃ）"), parentheses)
    == [plain("お"), annotated("茶", "ちゃ")]
  expect parse("｜API(エーピーアイ)", parentheses) == [annotated("API", "エーピーアイ")]
  expect parse("漢字(한자)로", parentheses) == [annotated("漢字", "한자"), plain("로")]
}

test "parentheses may hold a middle dot, but not a comma" {
  expect shown(parse("猫(ね・こ)と犬(いぬ、イヌ)", web_novel)) == "⟨猫/ね・こ⟩と犬(いぬ、イヌ)"
}

test "a no-break space, a thin space or a tab doesn't hide a note in parentheses" {
  reading = "やまだ{each("\u{a0}", "\u{2009}", "\t")}たろう"
  expect parse("山田太郎({reading})", parentheses) == [annotated("山田太郎", reading)]

  segments = parse("｜山田太郎({reading})と猫(ねこ)", web_novel)
  expect segments == [annotated("山田太郎", reading), plain("と"), annotated("猫", "ねこ")]
  expect write(segments, parentheses) == "山田太郎({reading})と猫(ねこ)"
}

test "parentheses that hold only a space, or a line break, are ordinary text" {
  text = each("猫(\u{a0})", "猫( )", "猫(ね\nこ)", "猫(ね\rこ)")
  expect parse(text, each(parentheses, web_novel)) == [plain(text)]
}

test "the long repeat mark is written among kana, as ゝ is" {
  expect parse("時々(とき〴〵)", parentheses) == [annotated("時々", "とき〴〵")]
  expect parse("皆いろ〳〵な《種々》") == [plain("皆"), annotated("いろ〳〵な", "種々")]
}

test "other parentheses are ordinary text" {
  text = each(
    "東京(1964年)",
    "そうだ（たぶん）",
    "（どうしよう）",
    "猫()",
    "猫(ねこ",
    "f(x) | g(y)",
    "한자(漢字)",
  )
  expect parse(text, parentheses) == [plain(text)]
}

test "a symbol that's made of phonetic letters is neither a reading nor part of a base" {
  text = each("距離（㌔）", "選択肢（㋐）", "三星(㈜)")
  expect parse(text, parentheses) == [plain(text)]
  expect parse("㋐カメラ《写真機》") == [plain("㋐"), annotated("カメラ", "写真機")]
}

test "a marker with nothing after it leaves parentheses with no base" {
  expect parse("猫｜(ねこ)", parentheses) fails ParseError { problem: :no_base, .. }
}

test "an aside can hold notes, or be part of a marked base" {
  expect parse("猫(黒(くろ)い犬《いぬ》)", web_novel)
    == [plain("猫("), annotated("黒", "くろ"), plain("い"), annotated("犬", "いぬ"), plain(")")]

  expect parse("｜f(x)《かんすう》", web_novel) == [annotated("f(x)", "かんすう")]
}

test "an aside's bracket doesn't hide a longer one that starts the same way" {
  both = Notation { brackets: parentheses.brackets + [Brackets { open: "((", close: "))" }] }
  expect parse("汉((hàn))字(じ)", both) == [annotated("汉", "hàn"), annotated("字", "じ")]
}

test "each problem has a message" {
  expect "{Problem.no_reading}" == "the note has no reading"
  expect "{Problem.unclosed}" == "the note isn't closed"
}

test "a marker before a bracket that would start a note keeps it as plain text" {
  expect parse("彼は｜《炎《ほのお》の剣》を抜いた", web_novel)
    == [plain("彼は《"), annotated("炎", "ほのお"), plain("の剣》を抜いた")]
  expect parse("東京|(とうきょう)と東京|(1964年)", web_novel)
    == [plain("東京(とうきょう)と東京|(1964年)")]
  expect parse("｜《｜《", web_novel) == [plain("《《")]
  expect parse("｜（ねこ)と｜(ねこ", web_novel) == [plain("（ねこ)と｜(ねこ")]
}

test "a base never reaches back past an escape" {
  expect parse("｜黒い｜《猫《ねこ》", web_novel) == [plain("｜黒い《"), annotated("猫", "ねこ")]
  expect parse("｜あ｜《そう(たぶん)", web_novel) == [plain("｜あ《そう(たぶん)")]
  expect parse("猫｜《《ねこ》》", web_novel) fails ParseError { problem: :no_base, column: 4, .. }
}

test "an error after an escape has its place in the text as it was written" {
  text = "｜《あ》、《い》"
  expect parse(text, web_novel) fails ParseError {
    problem: :no_base,
    offset: 15,
    line: 1,
    column: 6,
  }

  expect parse(text, aozora) fails ParseError { problem: :no_base, offset: 3, line: 1, column: 2 }
}

test "an error's line counts CR and CR LF, and its column counts code points" {
  expect parse("一行目\r｜《x》\r\n𠮟《しか》る。《だめ》", web_novel) fails ParseError {
    problem: :no_base,
    offset: 44,
    line: 3,
    column: 8,
  }
}

test "there are no escapes inside a reading" {
  expect parse("猫《ね｜(こ)》", web_novel) == [annotated("猫", "ね｜(こ)")]
  expect parse(each("猫《ね｜《こ》", "猫《《ねこ》》"), web_novel) fails ParseError {
    problem: :unclosed,
    column: 2,
    ..,
  }
}

test "only web_novel has escapes, and a caller's notation that asks for them" {
  notation =
    each(aozora, square_brackets, braces, parentheses, Notation { brackets: web_novel.brackets })
  pair = notation.brackets[0]
  text = "猫{pair.open}ねこ{pair.close}"
  escaped = "猫｜{pair.open}ねこ{pair.close}"
  expect parse(escaped, notation) fails ParseError { problem: :no_base, .. }
  expect parse(escaped, Notation { ..notation, has_escapes: true }) == [plain(text)]
}

test "an escape covers the whole of a long bracket, unless that starts with a blank" {
  own = Notation {
    brackets: [Brackets { open: "((", close: "))" }, Brackets { open: " [", close: "]" }],
    markers: ["<|>"],
    has_escapes: true,
  }

  expect parse("f<|>(((x)))", own) == [plain("f(((x)))")]
  expect parse("<|> [x]", own) fails ParseError { problem: :no_base, .. }
}

test "a bar before parentheses that aren't a note is still a marker for the next note" {
  expect parse("東京|(1964年)の猫《ねこ》", web_novel)
    == [plain("東京"), annotated("(1964年)の猫", "ねこ")]
}

test "the katakana in a name ends its base, even a large ケ" {
  expect parse("関ケ原《せきがはら》") == [plain("関ケ"), annotated("原", "せきがはら")]
  expect parse("丸ノ内《まるのうち》") == [plain("丸ノ"), annotated("内", "まるのうち")]
}

test "brackets other than parentheses take whatever they hold for a reading" {
  expect parse("文献[1]", square_brackets) == [annotated("文献", "1")]
}

test "a pair's other form closes a note, but doesn't open one" {
  pair = Brackets { open: "<", close: ">", other_form: Form { open: "＜", close: "＞" } }
  expect parse("犬<いぬ＞猫＜ねこ＞", Notation { brackets: [pair] })
    == [annotated("犬", "いぬ"), plain("猫＜ねこ＞")]
}
