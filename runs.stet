// A word's runs of phonetic letters, which its reading has to share.
import ./characters
import ./letters { Letters }
import ./spans { Span }

// Returns the word's runs of phonetic letters, as ranges of letters. The list begins and ends with
// the word, so its first and last runs may be empty, and there's a gap between each two.
pub fn phonetic_runs(word: Letters) -> List<Span> {
  claim never panics
  claim terminates
  claim are_runs(result, word, word.count())

  var runs: List<Span> = [Span { start: 0, end: 0 }]
  for k in 0..word.count() {
    invariant are_runs(runs, word, k)

    last = runs[runs.size - 1]
    if characters.has_own_sound(word.between(k, k + 1)) and not is_ke_between_kanji(word, k) {
      runs[runs.size - 1].end = k + 1
    } else if last.start == k and k > 0 {
      // The letter before wasn't phonetic either, so the gap grows.
      runs[runs.size - 1] = Span { start: k + 1, end: k + 1 }
    } else {
      runs.push(Span { start: k + 1, end: k + 1 })
    }
  }

  runs
}

// Names such as 関ケ原 have a large ケ for ヶ, and it's seldom read as け there.
fn is_ke_between_kanji(word: Letters, k: Size) -> Bool {
  0 < k < word.count() - 1
    and word.between(k, k + 1) == "ケ"
    and characters.starts_with_kanji(word.between(k - 1, k))
    and characters.starts_with_kanji(word.between(k + 1, k + 2))
}

// Whether these are the runs of phonetic letters among the word's first `count` letters.
pub spec fn are_runs(runs: [Span], word: Letters, count: Int) -> Bool {
  are_in_order(runs, count)
    and every run in runs {
      every k in run.start..run.end { is_phonetic_at(word, k) }
    }
    and every i in 1..runs.size {
      every k in runs[i - 1].end..runs[i].start { not is_phonetic_at(word, k) }
    }
}

pub spec fn are_in_order(runs: [Span], count: Int) -> Bool {
  runs.size > 0
    and runs[0].start == 0
    and runs[runs.size - 1].end == count
    and every run in runs { run.start <= run.end <= count }
    and every i in 1..runs.size { runs[i - 1].end < runs[i].start }
    and every i in 1..runs.size - 1 { runs[i].start < runs[i].end }
}

spec fn is_phonetic_at(word: Letters, k: Int) -> Bool {
  0 <= k < word.count()
    and characters.has_own_sound(word.between(k, k + 1))
    and not (word.between(k, k + 1) == "ケ"
      and is_kanji_at(word, k - 1)
      and is_kanji_at(word, k + 1))
}

spec fn is_kanji_at(word: Letters, k: Int) -> Bool {
  0 <= k < word.count() and characters.starts_with_kanji(word.between(k, k + 1))
}
