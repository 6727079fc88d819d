// Why a match in the code is a match of whole letters, and when texts sound alike.
part of sounds

spec fn framed(sound: [u8]) -> [u8] { [letter_start] + sound + [letter_end] }

pub spec fn encoded(sounds: [[u8]]) -> [u8] { sounds.flat_map(sound => framed(sound)) }

pub spec fn is_unframed(sound: [u8]) -> Bool {
  every byte in sound { byte < letter_start }
}

pub spec fn are_unframed(sounds: [[u8]]) -> Bool {
  every sound in sounds { is_unframed(sound) }
}

proof fn utf8_is_unframed(text: [u8]) {
  require is_utf8(text)
  decreases text.size
  claim is_unframed(text)

  if text.size > 0 { utf8_is_unframed(text[utf8_width(text[0])..]) }
}

// Where letter k starts in the code.
pub spec fn place_of(sounds: [[u8]], k: Int) -> Int {
  if 0 <= k <= sounds.size { encoded(sounds[..k]).size } else { 0 }
}

// The first letter that starts at or after a place in the code.
pub spec fn letter_at(sounds: [[u8]], place: Int) -> Int {
  decreases sounds.size
  claim 0 <= result <= sounds.size

  if sounds.size == 0 or place > place_of(sounds, sounds.size - 1) { return sounds.size }
  letter_at(sounds[..sounds.size - 1], place)
}

pub spec fn letter_count(code: [u8]) -> Int { code.count(byte => byte == letter_start) }

// The code has one start byte for each letter.
pub proof fn letters_before_place(sounds: [[u8]], k: Int) {
  require are_unframed(sounds), 0 <= k <= sounds.size
  decreases k
  claim letter_count(encoded(sounds)[..place_of(sounds, k)]) == k

  if k > 0 {
    letters_before_place(sounds, k - 1)
    code_splits(sounds, k - 1, k)
  }
}

pub proof fn code_splits(sounds: [[u8]], j: Int, k: Int) {
  require 0 <= j <= k <= sounds.size
  claim place_of(sounds, k) == place_of(sounds, j) + encoded(sounds[j..k]).size
  claim encoded(sounds) == encoded(sounds[..j]) + encoded(sounds[j..k]) + encoded(sounds[k..])
}

pub proof fn places_rise(sounds: [[u8]], j: Int, k: Int) {
  require 0 <= j <= sounds.size, 0 <= k <= sounds.size
  claim (j < k) == (place_of(sounds, j) < place_of(sounds, k))
  claim (j == k) == (place_of(sounds, j) == place_of(sounds, k))
}

// The byte that starts a letter is found nowhere else.
proof fn start_byte_starts_letter(sounds: [[u8]], place: Int) {
  require are_unframed(sounds), 0 <= place < encoded(sounds).size
  require encoded(sounds)[place] == letter_start
  decreases sounds.size
  claim place_of(sounds, letter_at(sounds, place)) == place

  before = sounds[..sounds.size - 1]
  if place < encoded(before).size { start_byte_starts_letter(before, place) }
}

// One code begins with another only if its letters do.
proof fn prefix_is_letters(sounds: [[u8]], run: [[u8]]) {
  require are_unframed(sounds), are_unframed(run), appears_at(encoded(sounds), encoded(run), 0)
  decreases run.size
  claim run.size <= sounds.size and sounds[..run.size] == run

  if run.size > 0 {
    first_letters_agree(sounds[0], encoded(sounds[1..]), run[0], encoded(run[1..]))
    prefix_is_letters(sounds[1..], run[1..])
  }
}

proof fn first_letters_agree(a: [u8], after_a: [u8], b: [u8], after_b: [u8]) {
  require is_unframed(a), is_unframed(b), appears_at(framed(a) + after_a, framed(b) + after_b, 0)
  claim a == b and appears_at(after_a, after_b, 0)

  // Both end at the first byte that ends a letter.
  prove a.size == b.size
}

// A match in the code is a match of whole letters.
pub proof fn match_is_letters(sounds: [[u8]], run: [[u8]], place: Int) {
  require are_unframed(sounds), are_unframed(run), appears_at(encoded(sounds), encoded(run), place)
  require run.size > 0 or place == 0 or place == encoded(sounds).size

  spec k = letter_at(sounds, place)
  claim place_of(sounds, k) == place
  claim k + run.size <= sounds.size and sounds[k..k + run.size] == run
  claim place_of(sounds, k + run.size) == place + encoded(run).size

  if run.size > 0 {
    prove encoded(run) == framed(run[0]) + encoded(run[1..])
    start_byte_starts_letter(sounds, place)
    code_splits(sounds, k, sounds.size)
    prefix_is_letters(sounds[k..], run)
  }
}

pub proof fn letter_at_its_place(sounds: [[u8]], k: Int) {
  require 0 <= k <= sounds.size
  decreases sounds.size
  claim letter_at(sounds, place_of(sounds, k)) == k

  if k < sounds.size { letter_at_its_place(sounds[..sounds.size - 1], k) }
}

// Texts that sound alike still do after one more part.
proof fn joined_sound_alike(text: [u8], part: [u8], reading: [u8], reading_part: [u8]) {
  require sound_alike(text, reading), are_one_sound(part, reading_part)
  claim sound_alike(text + part, reading + reading_part)

  prove (text + part)[..text.size] == text and (text + part)[text.size..] == part
}

pub proof fn one_part_sounds_alike(part: [u8], reading_part: [u8]) {
  require are_one_sound(part, reading_part)
  claim sound_alike(part, reading_part)
}

// They also do after any other texts that sound alike.
pub proof fn both_sound_alike(text: [u8], more: [u8], reading: [u8], more_reading: [u8]) {
  require sound_alike(text, reading), sound_alike(more, more_reading)
  decreases more.size + more_reading.size
  claim sound_alike(text + more, reading + more_reading)

  if more != more_reading {
    prove every i in 0..=more.size {
      every j in 0..=more_reading.size {
        if i + j < more.size + more_reading.size
            and sound_alike(more[..i], more_reading[..j])
            and are_one_sound(more[i..], more_reading[j..]) {
          sound_alike(text + more, reading + more_reading)
        }
      }
    } by {
      both_sound_alike(text, more[..i], reading, more_reading[..j])
      joined_sound_alike(
        text + more[..i],
        more[i..],
        reading + more_reading[..j],
        more_reading[j..],
      )
    }
  }
}
