import ./tests/shorthand { shown }

// Aligns a word, and checks that its pieces join back.
fn aligned(word: Str, reading: Str) -> Text {
  segments = align(word, reading)
  expect base_text(segments) == word and full_reading(segments) == reading

  shown(segments)
}

test "shared letters are plain, and guides sit over the rest" {
  expect align("食べ物", "たべもの")
    == [annotated("食", "た"), plain("べ"), annotated("物", "もの")]
  expect aligned("お願い", "おねがい") == "お⟨願/ねが⟩い"
  expect aligned("取り扱う", "とりあつかう") == "⟨取/と⟩り⟨扱/あつか⟩う"
  expect aligned("缶コーヒー", "かんコーヒー") == "⟨缶/かん⟩コーヒー"
  expect aligned("學校에서", "학교에서") == "⟨學校/학교⟩에서"
}

test "a guide may hold the same letter as its neighbor" {
  expect aligned("可愛い", "かわいい") == "⟨可愛/かわい⟩い"
  expect aligned("聞き手", "ききて") == "⟨聞/き⟩き⟨手/て⟩"
  expect aligned("お送り", "おおくり") == "お⟨送/おく⟩り"
}

test "a word with no phonetic letters keeps its whole reading" {
  expect aligned("今日", "きょう") == "⟨今日/きょう⟩"
  expect aligned("汉字", "hànzì") == "⟨汉字/hànzì⟩"
}

test "if more than one alignment fits, the reading stays over the whole word" {
  expect align("物の怪", "もののけ") == [annotated("物の怪", "もののけ")]

  // Even the り, which both alignments agree on, stays under the guide.
  expect aligned("取り扱い説明書", "とりあつかいせつめいしょ")
    == "⟨取り扱い説明書/とりあつかいせつめいしょ⟩"
}

test "if no alignment fits in either look, the reading stays over the whole word" {
  expect aligned("今日は", "こんにちわ") == "⟨今日は/こんにちわ⟩"
  expect aligned("食べる", "べる") == "⟨食べる/べる⟩"
  expect aligned("ともだち", "ライバル") == "⟨ともだち/ライバル⟩"
}

test "what the reading repeats has no guide" {
  expect align("ひらがな", "ひらがな") == [plain("ひらがな")]
  expect align("Tシャツ姿", "Tシャツすがた") == [plain("Tシャツ"), annotated("姿", "すがた")]
  expect align("食べる。", "たべる。") == [annotated("食", "た"), plain("べる。")]
}

test "kana that aren't read as themselves get a guide" {
  expect aligned("霞ヶ関へ", "かすみがせきへ") == "⟨霞ヶ関/かすみがせき⟩へ"
  expect aligned("いすゞ", "いすず") == "いす⟨ゞ/ず⟩"
  expect aligned("5㌔も", "ごキロも") == "⟨5㌔/ごキロ⟩も"
}

test "a large ケ between kanji counts as a kanji" {
  expect aligned("池ケ谷", "いけがや") == "⟨池ケ谷/いけがや⟩"
  expect aligned("竹ケ原", "たけがはら") == "⟨竹ケ原/たけがはら⟩"
  expect aligned("関ケ原の戦い", "せきがはらのたたかい") == "⟨関ケ原/せきがはら⟩の⟨戦/たたか⟩い"
}

test "any other ケ is a phonetic letter, and so are other kana between kanji" {
  expect aligned("抜ケる", "ぬける") == "⟨抜/ぬ⟩ケる"
  expect aligned("ケ所", "けしょ") == "ケ⟨所/しょ⟩"
  expect aligned("丸ノ内", "まるのうち") == "⟨丸/まる⟩ノ⟨内/うち⟩"

  ke = each("け", "ｹ")
  expect aligned("抜{ke}道", "ぬけみち") == "⟨抜/ぬ⟩{ke}⟨道/みち⟩"
  expect aligned("逃ケ\u{3099}道", "にげみち") == "⟨逃/に⟩ケ\u{3099}⟨道/みち⟩"
  expect aligned("抜け道", "ぬケ道") == "⟨抜/ぬ⟩け道"
}

test "a letter is never parted from its marks" {
  expect aligned("木か木", "きか\u{3099}き") == "⟨木か木/きか\u{3099}き⟩"
  expect aligned("葛\u{e0100}の", "くずの") == "⟨葛\u{e0100}/くず⟩の"
}

test "a full-width voicing sign is a mark too" {
  expect aligned("食へ物", "たへ゛もの") == "⟨食へ物/たへ゛もの⟩"
  expect aligned("食べ物", "たへ゛もの") == "⟨食/た⟩べ⟨物/もの⟩"
  expect aligned("食ハ゜ン", "しょくぱん") == "⟨食/しょく⟩ハ゜ン"
}

test "a guide is never blank, and never sits over nothing but spaces" {
  expect aligned("ねこ ", "ねこちゃん") == "⟨ねこ/ねこちゃん⟩ "
  expect aligned("食べる", " べる") == "⟨食べる/べる⟩"
  expect aligned("ニュー ヨーク", "ニュー・ヨーク") == "⟨ニュー ヨーク/ニュー・ヨーク⟩"
  expect aligned("あの ねこ達", "あの\u{3000}ねこたち") == "あの ねこ⟨達/たち⟩"
}

test "a guide is cut at the signs that its base and its reading share" {
  expect align("はい、先生！", "はい、せんせい！")
    == [plain("はい、"), annotated("先生", "せんせい"), plain("！")]
  expect aligned("今日、東京へ", "きょう、とうきょうへ") == "⟨今日/きょう⟩、⟨東京/とうきょう⟩へ"
  expect aligned("猫！？☆犬", "ねこ！？☆いぬ") == "⟨猫/ねこ⟩！？☆⟨犬/いぬ⟩"
}

test "a piece that the reading repeats is plain" {
  expect align("OK、猫", "OK、ねこ") == [plain("OK、"), annotated("猫", "ねこ")]
  expect align("A B", "A\u{3000}B")
    == [Segment { kind: :plain, text: "A B", reading: "A\u{3000}B" }]
}

test "any space matches any other, one for one" {
  space = each(" ", "\u{3000}", "\t", "\r\n", "\u{200b}")
  expect align("山田 太郎", "やまだ{space}たろう") == [
    annotated("山田", "やまだ"),
    Segment { kind: :plain, text: " ", reading: space },
    annotated("太郎", "たろう"),
  ]

  expect aligned("山田  太郎", "やまだ{space}たろう") == "⟨山田  太郎/やまだ{space}たろう⟩"
}

test "the spaces before and after any other sign go with it, and aren't compared" {
  expect align("はい、先生", "はい、　せんせい") == [
    Segment { kind: :plain, text: "はい、", reading: "はい、　" },
    annotated("先生", "せんせい"),
  ]
  expect aligned("猫、犬", "ねこ、　いぬ") == "⟨猫/ねこ⟩、⟨犬/いぬ⟩"
  expect aligned("猫 、 犬", "ねこ、いぬ") == "⟨猫/ねこ⟩ 、 ⟨犬/いぬ⟩"
  expect aligned("猫！ ？犬", "ねこ\t！？  いぬ") == "⟨猫/ねこ⟩！ ？⟨犬/いぬ⟩"
  expect aligned("OK 、猫", "OK、 ねこ") == "OK 、⟨猫/ねこ⟩"
}

test "spaces that aren't beside another sign still have to match" {
  expect aligned("東京・大阪", "とうきょう　おおさか") == "⟨東京・大阪/とうきょう　おおさか⟩"
  expect aligned("山田\u{3000}　太郎", "やまだ　たろう") == "⟨山田\u{3000}　太郎/やまだ　たろう⟩"
  expect aligned("猫、山田 太郎", "ねこ、 やまだたろう") == "⟨猫、山田 太郎/ねこ、 やまだたろう⟩"
  expect aligned("猫、山田 太郎", "ねこ、 やまだ たろう")
    == "⟨猫/ねこ⟩、⟨山田/やまだ⟩ ⟨太郎/たろう⟩"
}

test "a guide whose signs differ stays as it is, and the others are still cut" {
  expect aligned("東京・大阪の「城」", "とうきょうおおさかの「しろ」")
    == "⟨東京・大阪/とうきょうおおさか⟩の「⟨城/しろ⟩」"
  expect aligned("猫！", "ねこ!") == "⟨猫！/ねこ!⟩"
  expect aligned("猫、犬。鳥", "ねこ。いぬ、とり") == "⟨猫、犬。鳥/ねこ。いぬ、とり⟩"
  expect aligned("猫 犬", "ねこ・いぬ") == "⟨猫 犬/ねこ・いぬ⟩"
}

test "a guide stays as it is if a cut would leave just one side of a piece empty" {
  expect aligned("・猫", "ねこ・") == "⟨・猫/ねこ・⟩"
  expect aligned("猫、、犬", "ねこ、と、いぬ") == "⟨猫、、犬/ねこ、と、いぬ⟩"
  expect aligned("猫、\u{200b}", "ねこ、あ") == "⟨猫、/ねこ、あ⟩\u{200b}"
}

test "a sign keeps its marks" {
  expect aligned("猫☆\u{fe0f}犬", "ねこ☆\u{fe0f}いぬ") == "⟨猫/ねこ⟩☆\u{fe0f}⟨犬/いぬ⟩"
  expect aligned("猫☆\u{fe0f}犬", "ねこ☆いぬ") == "⟨猫☆\u{fe0f}犬/ねこ☆いぬ⟩"
}

test "a word that keeps its whole reading isn't cut" {
  expect aligned("「物の怪」", "「もののけ」") == "⟨「物の怪」/「もののけ」⟩"
  expect aligned("木の、木", "きの、のき") == "⟨木の、木/きの、のき⟩"
  expect aligned("今日は。", "こんにちわ。") == "⟨今日は。/こんにちわ。⟩"
  expect aligned("猫、犬と ", "ねこ、いぬとか") == "⟨猫、犬と/ねこ、いぬとか⟩ "
}

test "a space is taken off a guide's reading, and stays in the full reading" {
  segments = align("大きい猫", "おおきい　ねこ")
  expect segments == [
    annotated("大", "おお"),
    Segment { kind: :plain, text: "きい", reading: "きい　" },
    annotated("猫", "ねこ"),
  ]

  expect write(segments, aozora) == "大《おお》きい猫《ねこ》"
}

test "a space that's taken off a base is plain text" {
  expect aligned("私は　学生です。", "わたしはがくせいです。")
    == "⟨私/わたし⟩は　⟨学生/がくせい⟩です。"
  expect write(align("私は　学生です。", "わたしはがくせいです。"), aozora)
    == "私《わたし》は　学生《がくせい》です。"
  expect aligned("毎日 テレビ", "まいにちテレビ") == "⟨毎日/まいにち⟩ テレビ"
}

test "any number of spaces are trimmed, and the two sides needn't have as many" {
  expect aligned("毎日テレビを見る", "まいにち  テレビを\tみる")
    == "⟨毎日/まいにち⟩テレビを⟨見/み⟩る"
  expect aligned("あの　人", "あの\u{3000}　ひと") == "あの　⟨人/ひと⟩"
  expect aligned("あの\r\n 人\u{200b}だ", "あの　ひと\r\n\tだ") == "あの\r\n ⟨人/ひと⟩\u{200b}だ"
}

test "spaces in the middle of a guide aren't trimmed" {
  expect aligned("あの東京大学へ", "あの　とうきょう　だいがくへ")
    == "あの⟨東京大学/とうきょう　だいがく⟩へ"
  expect aligned("山田　太郎", "やまだ　たろう") == "⟨山田/やまだ⟩　⟨太郎/たろう⟩"
}

test "a guide is trimmed before it's cut" {
  expect aligned("私は猫、犬が好き", "わたしは　ねこ、いぬが　すき")
    == "⟨私/わたし⟩は⟨猫/ねこ⟩、⟨犬/いぬ⟩が⟨好/す⟩き"

  // Only the trimmed signs are compared.
  expect aligned("猫、犬 ", " ねこ、いぬ") == "⟨猫/ねこ⟩、⟨犬/いぬ⟩ "
}

test "a trimmed guide that repeats its base is plain" {
  expect align("新しいTシャツ", "あたらしい　Tシャツ") == [
    annotated("新", "あたら"),
    Segment { kind: :plain, text: "しいTシャツ", reading: "しい　Tシャツ" },
  ]
}

test "spaces at an end of the word get a plain segment, whose other side may be empty" {
  segments = align("猫　", " ねこ")
  expect segments == [
    Segment { kind: :plain, text: "", reading: " " },
    annotated("猫", "ねこ"),
    Segment { kind: :plain, text: "\u{3000}", reading: "" },
  ]

  expect write(segments) == "猫《ねこ》　"
}

test "a guide that's over the whole word because no alignment fits is trimmed, but not cut" {
  expect aligned(" 今日は。 ", "こんにちわ。\t") == " ⟨今日は。/こんにちわ。⟩ "
  expect write(align(" 今日は", "こんにちわ")) == " ｜今日は《こんにちわ》"
  expect align("ねこ", "ねこ ") == [Segment { kind: :plain, text: "ねこ", reading: "ねこ " }]
}

test "if no alignment fits, spaces are ignored" {
  expect aligned("私はパンを食べる", "わたしは　パンを　たべる") == "⟨私/わたし⟩はパンを⟨食/た⟩べる"
  expect aligned("はい、私はパンを食べる。", "はい、　わたしは　パンを　たべる。")
    == "はい、⟨私/わたし⟩はパンを⟨食/た⟩べる。"
  expect aligned("私は　りんごを食べる", "わたしはりんごをたべる")
    == "⟨私/わたし⟩は　りんごを⟨食/た⟩べる"
  expect aligned("　お茶", "おちゃ") == "　お⟨茶/ちゃ⟩"
  expect aligned("お茶", " おちゃ") == "お⟨茶/ちゃ⟩"
}

test "if the only alignment pairs a blank with something else, spaces are ignored" {
  expect aligned("母は　はしる", "ははははしる") == "⟨母/はは⟩は　はしる"
}

test "a space that's ignored is kept in a plain segment" {
  expect align("これはペンです", "これは　ペンです")
    == [Segment { kind: :plain, text: "これはペンです", reading: "これは　ペンです" }]
  expect align("食べる", "たべる\n")
    == [annotated("食", "た"), Segment { kind: :plain, text: "べる", reading: "べる\n" }]
}

test "an ignored space goes in the reading of the plain segment beside it, with its own spelling" {
  expect align("ﾊﾟﾝを食べる", "ぱん　を　タベル") == [
    Segment { kind: :plain, text: "ﾊﾟﾝを", reading: "ぱん　を　" },
    annotated("食", "タ"),
    Segment { kind: :plain, text: "べる", reading: "ベル" },
  ]
}

test "a guide that's found without the spaces is cut at its signs" {
  expect align("「関ケ原」へ行く", "「せきがはら」　へ　いく") == [
    plain("「"),
    annotated("関ケ原", "せきがはら"),
    Segment { kind: :plain, text: "」へ", reading: "」　へ　" },
    annotated("行", "い"),
    plain("く"),
  ]
}

test "a reading that only repeats its base without the spaces is still a guide" {
  expect aligned("A Bです", "ABで す") == "⟨A B/AB⟩です"
}

test "spaces are only ignored in finding the alignment, so a guide is cut as usual" {
  expect aligned("山田 太郎です", "やまだ たろうで す") == "⟨山田/やまだ⟩ ⟨太郎/たろう⟩です"
  expect aligned("山田太郎です", "やまだ たろうで す") == "⟨山田太郎/やまだ たろう⟩です"
}

test "spaces part a ケ from its kanji in the first look, but not in the second" {
  expect aligned("関 ケ 原の戦い", "せきがはらのたたかい") == "⟨関 ケ 原/せきがはら⟩の⟨戦/たたか⟩い"
  expect aligned("抜 ケ 道", "ぬけみち") == "⟨抜/ぬ⟩ ケ ⟨道/みち⟩"
  expect aligned("池 ケ 谷", "いけがや") == "⟨池/い⟩ ケ ⟨谷/がや⟩"
}

test "if several alignments fit only when spaces are ignored, the one guide is trimmed" {
  expect align("物の怪だ", "もののけだ\n")
    == [annotated("物の怪だ", "もののけだ"), Segment { kind: :plain, text: "", reading: "\n" }]
}

test "spaces aren't ignored if an alignment fits with them" {
  // Without their spaces, the first of these has one alignment, and the second has two.
  expect aligned("木の木", "きのきの ") == "⟨木の木/きのきの ⟩"
  expect aligned("木のか木", "きのかきの かき") == "⟨木/き⟩のか⟨木/きの かき⟩"
}

test "if more than one alignment fits, the reading stays over the whole word, spaces and all" {
  expect align(" 物の怪", "もののけ ") == [annotated(" 物の怪", "もののけ ")]
  expect align("　物の怪", "もののけ") == [annotated("　物の怪", "もののけ")]
}

test "trimming never parts a letter from its marks" {
  expect aligned("猫\u{200d} ", "ねこ\u{200c}") == "⟨猫\u{200d}/ねこ\u{200c}⟩ "
  expect aligned("猫 \u{301} ", "ねこ") == "⟨猫 \u{301}/ねこ⟩ "
}

test "a blank word or reading is an error" {
  blank = each("", " \u{3000}")
  expect align(blank, "ねこ") fails :no_base
  expect align("猫", blank) fails :no_reading
  expect "{AlignError.no_base}" == "the reading has no base"
  expect "{AlignError.no_reading}" == "the word has no reading"
}

test "hiragana and katakana match, and each side keeps its own spelling" {
  expect align("消しゴム", "けしごむ")
    == [annotated("消", "け"), Segment { kind: :plain, text: "しゴム", reading: "しごむ" }]
  expect aligned("食べ物", "タベモノ") == "⟨食/タ⟩べ⟨物/モノ⟩"
  expect aligned("ァヴ音", "ぁゔおん") == "ァヴ⟨音/おん⟩"
  expect aligned("ラーメン", "らーめん") == "ラーメン"
}

test "a guide that would start with a small kana makes a second alignment" {
  expect aligned("出し所", "だししょ") == "⟨出し所/だししょ⟩"
}

test "a letter in the other kind of kana can make a second alignment" {
  expect aligned("物の怪", "もノのけ") == "⟨物の怪/もノのけ⟩"
}

test "half-width and decomposed letters match their usual forms" {
  expect aligned("食ﾊﾟﾝ", "しょくぱん") == "⟨食/しょく⟩ﾊﾟﾝ"
  expect aligned("食へ\u{3099}る", "たべる") == "⟨食/た⟩へ\u{3099}る"
  expect aligned("食べる", "たへ\u{3099}る") == "⟨食/た⟩べる"
  expect aligned("學校에", "학교\u{110b}\u{1166}") == "⟨學校/학교⟩에"
}

test "a voiced katakana matches its hiragana, even if that takes two characters" {
  expect aligned("ヷ音", "わ\u{3099}おん") == "ヷ⟨音/おん⟩"
}

test "small and voiced kana don't match their plain forms" {
  expect aligned("行つた", "いった") == "⟨行つた/いった⟩"
  expect aligned("食へる", "たべる") == "⟨食へる/たべる⟩"
}

test "a particle that's spelled as it's spoken can match the wrong letter" {
  expect aligned("私は花", "わたしわはな") == "⟨私/わたしわ⟩は⟨花/な⟩"
}
