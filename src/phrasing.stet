// Judges the places where a line or a card could break. The lists of words are English. Other
// languages are judged by their speakers, punctuation and pauses alone.
import unicode
import ./transcript { Word }

// `cost` is what regrouping pays to end a card here.
pub table Break | cost: Int | complaint: Str? {
  turn          | 0         | none
  sentence      | 0         | none
  clause        | 25        | none
  pause         | 25        | none
  phrase        | 50        | none
  plain         | 100       | none
  stranded      | 200       | "strands a word"
  dangling      | 300       | "splits a phrase"
}

// Pauses, in milliseconds. After a long one, even a break in the middle of a phrase is natural.
const short_pause = 300
const long_pause = 1000

fn word_set(words: Str) -> Set<Text> { Set.of(words.words().map(word => Text(word))) }

const titles = word_set("mr mrs ms dr prof mr. mrs. ms. dr. prof. st. mt.")
const determiners = word_set("a an the my your our their its every")
const subjects = word_set("i we he she they i'm we're i'll we'll i've we've")
const conjunctions = word_set("and or but nor because if when while although unless until which")
const prepositions = word_set("of to in on at for from with by into onto than as without")

// Quotes and brackets, which may come after a sentence's punctuation or before a word.
fn is_enclosing(c: Char) -> Bool { "\"'“”‘’«»()[]「」".char_list().has(c) }

fn plain_form(word: Word) -> Text {
  unicode.lower(unicode.trim_where(word.text, is_enclosing)).replace("’", "'")
}

fn ends_with_any(word: Word, marks: [Str]) -> Bool {
  text = unicode.trim_where(word.text, is_enclosing)
  marks.any(mark => text.ends_with(mark))
}

// Says whether the word is such as "K." or "U.S.". A lone "I." is likelier to end a sentence.
fn is_initials(word: Word) -> Bool {
  text = unicode.trim_where(word.text, is_enclosing)
  not text.is_empty()
    and text != "I."
    and text.bytes.chunks(2).all(pair => pair is ['A'..='Z', '.'])
}

// Says whether the word is taken for the start of a name, as "Dr." is.
fn starts_name(word: Word) -> Bool { is_initials(word) or titles.has(plain_form(word)) }

fn ends_sentence(word: Word) -> Bool {
  ends_with_any(word, [".", "?", "!", "…", "。", "？", "！"]) and not starts_name(word)
}

// Returns whether a sentence or a speaker's turn starts at this position. The end counts as one.
fn is_fresh_start(words: [Word], at: Size) -> Bool {
  at == 0
    or at == words.size
    or words[at - 1].speaker != words[at].speaker
    or ends_sentence(words[at - 1])
}

// Returns whether `last` means little until `next` has been read.
fn leans_on(last: Str, next: Str) -> Bool {
  // In "come in and sit", the preposition belongs to the words before it.
  if prepositions.has(last) {
    return not conjunctions.has(next) and not prepositions.has(next)
  }

  determiners.has(last) or subjects.has(last) or conjunctions.has(last)
}

// Judges a break before the word at this position, which may be the end of the transcript.
pub fn break_before(words: [Word], at: Size) -> Break {
  require 0 < at <= words.size

  if at == words.size or words[at - 1].speaker != words[at].speaker { return :turn }
  if ends_sentence(words[at - 1]) { return :sentence }
  if ends_with_any(words[at - 1], [",", ";", ":", "—", "–", "--", "、", "，"]) { return :clause }
  silence = words[at].start - words[at - 1].end
  if silence >= long_pause { return :pause }

  (last, next) = (plain_form(words[at - 1]), plain_form(words[at]))
  if starts_name(words[at - 1]) or leans_on(last, next) { return :dangling }
  if is_fresh_start(words, at - 1) or is_fresh_start(words, at + 1) { return :stranded }
  starts_phrase = conjunctions.has(next) or (prepositions.has(next) and next != "of")
  if starts_phrase or silence >= short_pause { :phrase } else { :plain }
}
