// Splits what people type into words and sentences, and puts it back together.
import unicode

// A word with the punctuation around it. Punctuation that stands alone has an empty spelling.
pub type Word {
  pub readonly opening: Text,
  pub readonly spelling: Text,
  pub readonly closing: Text,
  pub readonly key: Text,  // What words are compared by. It ignores capitals.
}
  // What's proved of a key holds of what's printed: no other word hides in any of its three parts.
  claim @key == key_of(@spelling)
  claim is_all_punctuation(@opening) and is_all_punctuation(@closing)

pub type Punctuation = Text where it.chars.all(is_punctuation)
pub type Question = List<Word>
pub type Sentence = List<Word> where it.size > 0

const abbreviations: Set<Text> = Set.of(split_list("dr mr mrs ms mx prof st a.m p.m e.g i.e"))
const times_of_day: Set<Text> = Set.of(split_list("a.m p.m"))

// All the English that a robot is born with: these words say little, and are seldom in a blank.
const little_words: Set<Text> = Set.of(split_list("""
  a an the this that these those some any there here there's that's
  i me my we us our you your he him his she her it its they them their
  i'm i've i'd i'll we're you're it's am is are was were be been do does did have has had
  can could may might will would shall should must don't can't isn't not no yes please
  to of in on at for from with by about as and or but if so
  """))
const determiners: Set<Text> = Set.of(split_list("a an the some any my your our his her their"))
const joining_words: Set<Text> = Set.of(split_list("of from and"))
const prepositions: Set<Text> = Set.of(split_list("to in on at for with by about"))

fn split_list(list: Str) -> List<Text> { list.words().map(word => "{word}") }

// Symbols, such as the + in C++ or an emoji, are part of a word.
fn is_punctuation(c: Char) -> Bool { unicode.category(c).label.starts_with("P") }

// An accent may be typed as a character of its own, after its letter.
fn is_accent(c: Char) -> Bool { unicode.category(c).label.starts_with("M") }

pub spec fn is_all_punctuation(text: Str) -> Bool {
  every c in text.chars { is_punctuation(c) }
}

fn key_of(spelling: Str) -> Text { unicode.name_key(spelling).replace("’", "'") }

// A "-" directly before a word's first digit is part of the word, as in "-1".
fn takes_minus(spelling: Str) -> Bool {
  spelling.chars.first() is some(first) and unicode.is_digit(first)
}

// So is a "#" directly after a letter, as in "C#".
fn takes_sharp(spelling: Str) -> Bool {
  (bare, _) = unicode.split_suffix_where(spelling, is_accent)
  (_, letters) = unicode.split_suffix_where(bare, unicode.is_letter)
  not letters.is_empty()
}

fn Word.new(token: Str) -> Word {
  claim result.text() == token

  // Punctuation counts as the closing until more of the spelling turns up after it.
  var opening = "", spelling = "", closing = ""
  for c in token.chars {
    invariant opening.bytes + spelling.bytes + closing.bytes + _rest.bytes == token.bytes
    invariant if spelling.is_empty() { opening.is_empty() }

    is_sharp = c == '#' and closing.is_empty() and takes_sharp(spelling)
    if is_punctuation(c) and not is_sharp {
      closing.push_char(c)
      continue
    }

    if not spelling.is_empty() {
      spelling.add(closing)
    } else if unicode.is_digit(c) and closing.strip_suffix("-") is some(before_minus) {
      opening = before_minus
      spelling = "-"
    } else {
      opening = closing
    }

    closing = ""
    spelling.push_char(c)
  }

  Word { opening, spelling, closing, key: key_of(spelling) }
}

pub fn Word.text(self) -> Text { "{@opening}{@spelling}{@closing}" }

// This depends on the next word too, since the "A." in "A. Smith" isn't a little word.
pub fn is_little(text: [Word], at: Size) -> Bool {
  (text[at].key.is_empty() or text[at].is_inborn()) and not is_initial(text, at)
}

pub fn Word.is_inborn(self) -> Bool { little_words.has(@key) }

pub fn is_initial(text: [Word], at: Size) -> Bool {
  text.get(at + 1) is some(next) and text[at].is_initial_before(next)
}

fn Word.is_initial_before(self, next: Word) -> Bool {
  @closing == "." and @spelling != "I" and is_one_capital(@spelling) and next.is_capitalized()
}

fn is_one_capital(spelling: Str) -> Bool {
  first = spelling.chars.first() else return false
  unicode.is_letter(first)
    and unicode.is_upper(first)
    and spelling[first.utf8_size()..].chars.all(is_accent)
}

pub fn Word.is_determiner(self) -> Bool { determiners.has(@key) }

// Whether it's one of the little words that a phrase can have, as in "the head of sales" or "the
// man in black". Fewer can follow a name, since "Sam at two" is no longer about who.
pub fn Word.can_join_phrase(self, follows_name: Bool) -> Bool {
  @is_determiner()
    or joining_words.has(@key)
    or @text() == "&"
    or (prepositions.has(@key) and not follows_name)
}

pub fn Word.is_capitalized(self) -> Bool {
  @spelling.chars.first() is some(first) and unicode.is_upper(first)
}

pub fn Word.capitalized(self) -> Word {
  claim result.key == @key

  first = @spelling.chars.first() else return self
  @recased("{unicode.title_char(first)}{@spelling[first.utf8_size()..]}")
}

// Undoes the capital that starts a sentence. A word with other capitals, such as ATM, keeps them.
pub fn Word.uncapitalized(self) -> Word {
  claim result.key == @key

  lowered = @recased(unicode.lower(@spelling))
  if lowered.capitalized() == self { lowered } else { self }
}

// Puts `right` inside this word's punctuation. It starts with a capital if this word does, since
// that's what marks a name.
pub fn Word.respelled(self, right: Word) -> Word {
  small = Word { ..self, spelling: right.spelling, key: right.key }.recased(right.key)
  if @is_capitalized() { small.capitalized() } else { small }
}

// Keeps the old spelling if the new one is another word, as when "ılık" would become "Ilık".
fn Word.recased(self, take spelling: Text) -> Word {
  if key_of(spelling) == @key { Word { ..self, spelling } } else { self }
}

// Leaves out any marks that would read back as something else: a sign that would become part of the
// word, or an opening for punctuation that stands alone.
pub fn Word.punctuated(self, opening: Str, closing: Str) -> Word {
  proved require is_all_punctuation(opening) and is_all_punctuation(closing)

  if @spelling.is_empty() { return Word { ..self, opening: "", closing } }
  Word {
    ..self,
    opening: if takes_minus(@spelling) { opening.trim_end_chars("-") } else { opening },
    closing: if takes_sharp(@spelling) { without_sharps(closing) } else { closing },
  }
}

fn without_sharps(closing: Str) -> Str {
  proved require is_all_punctuation(closing)
  claim is_all_punctuation(result)
  claim if not closing.starts_with("#") { result == closing }
  claim if not has_sentence_mark(closing) { not has_sentence_mark(result) }

  var rest = closing
  while rest.strip_prefix("#") is some(after) { rest = after }
  rest
}

// Whether punctuation, such as a comma, separates this word from the next.
pub fn Word.ends_phrase_before(self, next: Word) -> Bool {
  not @closing.is_empty()
    and not (@closing == "." and @is_abbreviation())
    and not @is_initial_before(next)
}

// Whether its only sentence mark is an abbreviation's full stop, as in "Dr." or "(9 a.m.),"
pub fn Word.is_abbreviation(self) -> Bool {
  abbreviations.has(@key)
    and @closing.strip_prefix(".") is some(rest)
    and not has_sentence_mark(rest)
}

fn is_sentence_mark(c: Char) -> Bool { c is '.' | '!' | '?' | '…' }
fn is_pause_mark(c: Char) -> Bool { c is ',' | ';' | ':' }
pub fn is_stop(c: Char) -> Bool { is_sentence_mark(c) or is_pause_mark(c) }

fn has_sentence_mark(closing: Str) -> Bool { closing.chars.any(is_sentence_mark) }

pub fn Word.has_pause(self) -> Bool { @closing.chars.any(is_pause_mark) }

// The full stop of an initial or an abbreviation doesn't end a sentence, except as in "We close at
// 5 p.m. Goodbye."
pub fn Word.ends_sentence_before(self, next: Word) -> Bool {
  if @is_initial_before(next) { return false }
  if not @is_abbreviation() { return has_sentence_mark(@closing) }
  times_of_day.has(@key) and next.is_capitalized() and not @has_pause()
}

// Punctuation that stands alone can start a sentence, so "Soup" doesn't in "- Soup, please".
pub fn starts_sentence(text: [Word], at: Size) -> Bool {
  at == 0 or text[at - 1].ends_sentence_before(text[at])
}

pub fn parse(text: Str) -> List<Word> { unicode.words(text).map(token => Word(token)) }

pub fn parse_sentences(text: Str) -> List<Sentence> { into_sentences(parse(text)) }

spec fn is_unbroken(text: [Word]) -> Bool {
  every at in 1..text.size { not text[at - 1].ends_sentence_before(text[at]) }
}

// The punctuation shows a break between each sentence and the next, and nowhere else.
pub spec fn breaks_show(sentences: [Sentence]) -> Bool {
  every sentence in sentences { is_unbroken(sentence) } and every at in 1..sentences.size {
    sentences[at - 1][sentences[at - 1].size - 1].ends_sentence_before(sentences[at][0])
  }
}

// Whoever is given just the words, as they're printed, finds the same sentences in them.
pub proof fn sentences_read_back(sentences: [Sentence], text: [Word]) {
  require breaks_show(sentences), text == sentences.flat_map(sentence => sentence)
  claim into_sentences(text) == sentences

  breaks_are_unique(into_sentences(text), sentences)
}

proof fn breaks_are_unique(a: [Sentence], b: [Sentence]) {
  require breaks_show(a), breaks_show(b)
  require a.flat_map(sentence => sentence) == b.flat_map(sentence => sentence)
  claim a == b
  decreases a.size

  if a.size > 0 and b.size > 0 {
    spec text = a.flat_map(sentence => sentence)
    prove text == a[0] + a[1..].flat_map(sentence => sentence)
    prove text == b[0] + b[1..].flat_map(sentence => sentence)

    // If one first sentence were shorter, the break after it would be inside the other.
    prove if a.size > 1 { text[a[0].size - 1].ends_sentence_before(text[a[0].size]) }
    prove if b.size > 1 { text[b[0].size - 1].ends_sentence_before(text[b[0].size]) }
    prove a[0] == b[0]  // So neither is shorter.
    breaks_are_unique(a[1..], b[1..])
  }
}

fn into_sentences(text: [Word]) -> List<Sentence> {
  claim breaks_show(result) and result.flat_map(sentence => sentence) == text

  var sentences = List<Sentence>(), start = 0
  for at, word in text {
    invariant sentences.flat_map(sentence => sentence) == text[..start]
    invariant every inner in start..at { not text[inner].ends_sentence_before(text[inner + 1]) }
    invariant if sentences.last() is some(last) and start < text.size {
      last[last.size - 1].ends_sentence_before(text[start])
    }

    if at + 1 == text.size or word.ends_sentence_before(text[at + 1]) {
      sentences.push(copy text[start..at + 1])
      start = at + 1
    }
  }

  sentences
}

pub spec fn is_repunctuated(text: [Word], original: [Word]) -> Bool {
  text.size == original.size and every at, word in text {
    word.spelling == original[at].spelling and word.key == original[at].key
  }
}

// A listener has only the punctuation to tell it where each sentence ends.
pub fn with_breaks_shown(take sentences: List<Sentence>) -> List<Sentence> {
  claim breaks_show(result) and result.size == (old sentences).size
  claim every at, sentence in result { is_repunctuated(sentence, (old sentences)[at]) }

  var mended = List<Sentence>()
  for at, sentence in take sentences {
    invariant breaks_show(mended) and mended.size == at
    invariant every done, earlier in mended { is_repunctuated(earlier, (old sentences)[done]) }

    next = unbroken(sentence)
    if edit mended.last() is some(previous) { previous = ended_before(previous, next[0]) }
    mended.push(next)
  }

  mended
}

// Drops any full stop that would split the sentence, as when "Nurse" has replaced "Dr."
fn unbroken(take sentence: Sentence) -> Sentence {
  claim is_unbroken(result) and is_repunctuated(result, old sentence)

  for at in 1..sentence.size {
    invariant is_unbroken(sentence[..at]) and is_repunctuated(sentence, old sentence)

    if sentence[at - 1].ends_sentence_before(sentence[at]) {
      sentence[at - 1] = sentence[at - 1].without_full_stop()
    }
  }

  sentence
}

// Keeps the other marks, such as a comma or a bracket.
fn Word.without_full_stop(self) -> Word {
  claim result.spelling == @spelling and result.key == @key
  claim not has_sentence_mark(result.closing)

  var closing = ""
  for c in @closing.chars {
    invariant is_all_punctuation(closing) and is_all_punctuation(_rest)
    invariant not has_sentence_mark(closing)

    if not is_sentence_mark(c) { closing.push_char(c) }
  }

  @punctuated(@opening, closing)
}

// Adds a full stop to a sentence that would otherwise run into `next`. Where a full stop would be
// taken for an abbreviation's or an initial's, the sentence trails off instead.
fn ended_before(take sentence: Sentence, next: Word) -> Sentence {
  claim result[result.size - 1].ends_sentence_before(next)
  claim is_repunctuated(result, old sentence)
  claim if is_unbroken(old sentence) { is_unbroken(result) }

  edit last = sentence[sentence.size - 1]
  if last.closing != "." and not last.ends_sentence_before(next) {
    last = last.punctuated(last.opening, "{last.closing}.")
  }

  if not last.ends_sentence_before(next) { last = last.punctuated(last.opening, "...") }
  sentence
}

// The closing of a sentence's last word, made the same whatever stops `ended_before` has added.
pub fn Word.standard_ending(self) -> Text {
  bare = @closing.trim_end_chars(".")
  if has_sentence_mark(bare) { bare } else { "{bare}." }
}

// Two questions are the same if they have the same keys.
pub fn keys(words: [Word]) -> List<Text> {
  words.filter_map(word => if word.key.is_empty() { none } else { word.key })
}

pub spec fn occurs_in(word: Word, text: [Word]) -> Bool {
  any other in text { other.key == word.key }
}

pub fn show(words: [Word]) -> Text { words.map(word => word.text()).join(" ") }

pub fn show_sentences(sentences: [Sentence]) -> Text {
  show(sentences.flat_map(sentence => sentence))
}
