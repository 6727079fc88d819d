fn word_ending(text: Str) -> Str? { text[(try last_word(text)).start..] }

test "a word is the run of one script that the text ends with" {
  expect word_ending("これは漢字") == "漢字"
  expect word_ending("漢字とひらがな") == "とひらがな"
  expect word_ending("あのカメラ") == "カメラ"
  expect word_ending("新しいiPhone") == "iPhone"
  expect word_ending("우리나라大韓民國") == "大韓民國"
  expect word_ending("abcМосква") == "Москва"
  expect word_ending("お𠮟") == "𠮟"
}

test "spaces and punctuation end a word" {
  expect word_ending("東京、大阪") == "大阪"
  expect word_ending("山田\u{3000}太郎") == "太郎"
  expect word_ending("New York") == "York"
  expect word_ending("བོད་ཡིག") == "ཡིག"
}

test "text that doesn't end with a letter has no last word" {
  expect last_word(each("", "漢字。", "漢字 ", "漢字\n", "☆", "👨‍👩‍👧", "\u{301}", "ー", "漢ー"))
    is none
}

test "signs that are written as kanji count as kanji" {
  expect word_ending("あの人々") == "人々"
  expect word_ending("あと一ヶ月") == "一ヶ月"
  expect word_ending("の〆切") == "〆切"
  expect word_ending("は二〇二七年") == "二〇二七年"
  expect word_ending("は\u{e000}田") == "\u{e000}田"
}

test "digits go with Latin letters" {
  expect word_ending("このMP3") == "MP3"
  expect word_ending("約１００") == "１００"
  expect word_ending("第3章") == "章"
}

test "a mark stays with the letter before it" {
  expect word_ending("の葛\u{e0100}飾") == "葛\u{e0100}飾"
  expect word_ending("の辻\u{e0100}") == "辻\u{e0100}"
  expect word_ending("a cafe\u{301}") == "cafe\u{301}"
  expect word_ending("か\u{3099}漢字") == "漢字"
}

test "a long-vowel sign stays with the kana before it" {
  expect word_ending("熱いコーヒー") == "コーヒー"
  expect word_ending("すげーカメラ") == "カメラ"
  expect word_ending("あのｺｰﾋｰﾊﾟﾝ") == "ｺｰﾋｰﾊﾟﾝ"
  expect word_ending("東京ー大阪") == "大阪"
}

test "phonetic text is kana, Hangul or Bopomofo" {
  expect is_phonetic_text(
    each(
      "かんじ",
      "ニュー・ヨーク",
      "やまだ たろう",
      "か\u{3099}",
      "ﾊﾟﾝ",
      "한자",
      "ㄏㄢ\u{02cb} ㄗ\u{02cb}",
    )
  )
  expect not is_phonetic_text(each("", " ", "ー", "・", "kanji", "お茶", "はい。", "1つ"))
}
