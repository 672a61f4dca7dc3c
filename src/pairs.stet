// Keeps brackets and quotes in pairs when one subject takes another's place.
import ./spans { Graft, Span }
import ./words { Punctuation, Sentence, Word }

const brackets: List<(Char, Char)> = [
  ('(', ')'),
  ('[', ']'),
  ('{', '}'),
  ('（', '）'),
  ('【', '】'),
  ('「', '」'),
  ('『', '』'),
]

// Some of these can open or close, so it's their place in a word that says which.
const quotes: List<(Char, Char)> = [
  ('"', '"'),
  ('\'', '\''),
  ('“', '”'),
  ('‘', '’'),
  ('„', '“'),
  ('‚', '‘'),
  ('«', '»'),
  ('»', '«'),
  ('‹', '›'),
]

type Part = opening | spelling | closing

// A character of punctuation, and the position among the text's marks of its pair's other half.
data Mark { word: Size, part: Part, char: Char, partner: Size? = none }

// The punctuation around a word.
pub data Edges { opening: Punctuation = "", closing: Punctuation = "" }

// The words whose punctuation changes, by their positions.
pub type Edits = Map<Size, Edges>

// The marks that belong to a subject, though they aren't between its first letter and its last.
// Those `beyond` close its pairs in later words, as in "Jo (Head" and "of Sales)".
data Belongings { before: List<Size>, after: List<Size>, beyond: List<Size> }

// Takes each old subject's marks out of `target`, and puts those of its new subject in `source`
// around its place.
pub fn exchange(target: [Word], source: [Word], grafts: [Graft]) -> Edits {
  if grafts.is_empty() { return Map() }

  marks = marks_in(target)
  offered = marks_in(source)
  var leaving = List<(Span, Belongings)>(), added = Edits()
  for graft in grafts {
    var had = belongings(target, marks, graft.into), has = belongings(source, offered, graft.from)

    // If both subjects leave the same pairs open, the rest of the target closes the new one's.
    if written(marks, had.beyond) == written(offered, has.beyond) {
      had.beyond.clear()
      has.beyond.clear()
    }

    leaving.push((graft.into, had))
    enclose(
      edit added,
      graft.into,
      written(offered, has.before),
      written(offered, has.after + has.beyond),
    )
  }

  edits(target, marks, leaving, added)
}

// Just takes the subjects' marks out.
pub fn shed(text: [Word], subjects: [Span]) -> Edits {
  if subjects.is_empty() { return Map() }

  marks = marks_in(text)
  edits(text, marks, subjects.map(span => (span, belongings(text, marks, span))), Map())
}

// The sentence's first word is at `start` in the text that the edits are for.
pub fn edited(take sentence: Sentence, changes: Edits, start: Size = 0) -> Sentence {
  claim words.is_repunctuated(result, old sentence)

  for at in 0..sentence.size {
    edges = changes.get(start + at) else continue
    sentence[at] = sentence[at].punctuated(edges.opening, edges.closing)
  }

  sentence
}

fn enclose(edit added: Edits, span: Span, opening: Str, closing: Str) {
  if not opening.is_empty() {
    edit first = added.get_or_insert(span.start, Edges {})

    // allow(slow-guard): a word has few marks.
    first.opening = "{opening}{first.opening}"
  }

  if not closing.is_empty() {
    edit last = added.get_or_insert(span.end - 1, Edges {})

    // allow(slow-guard): a word has few marks.
    last.closing = "{last.closing}{closing}"
  }
}

fn edits(text: [Word], marks: [Mark], leaving: [(Span, Belongings)], take added: Edits) -> Edits {
  var gone = Set<Size>()
  for (span, own) in leaving {
    for at in own.before + own.after + own.beyond {
      mark = marks[at]
      if mark.part is not :spelling and not text[mark.word].key.is_empty() {
        gone.add(at)
        _ = added.get_or_insert(mark.word, Edges {})
      } else if mark.partner is some(partner) {
        // This mark can't go without changing a word, so its other half stays too.
        half = "{marks[partner].char}"
        if partner < at {
          enclose(edit added, span, half, "")
        } else {
          enclose(edit added, span, "", half)
        }
      }
    }
  }

  Map.of_pairs(added.map((word, edges) => {
    var staying = List<Size>()
    for at in first_from(marks, word, :opening)..first_from(marks, word + 1, :opening) {
      if not gone.has(at) { staying.push(at) }
    }

    opening = written(marks, staying.filter(at => marks[at].part is :opening))
    closing = written(marks, staying.filter(at => marks[at].part is :closing))
    (word, Edges { opening: opening + edges.opening, closing: edges.closing + closing })
  }))
}

// A pair belongs to a subject if either of its marks is inside it. One that's around the whole of
// it doesn't.
fn belongings(text: [Word], marks: [Mark], span: Span) -> Belongings {
  last = span.end - 1
  start = first_from(marks, span.start, :spelling)
  end = first_from(marks, last, :closing)
  var own = Belongings { before: [], after: [], beyond: [] }, outer_start = start, outer_end = end
  for mark in marks[start..end] {
    partner = mark.partner else continue
    if marks[partner].word < span.start {
      if not is_possessive(text, mark) { own.before.insert(0, partner) }
    } else if marks[partner].word > last {
      own.beyond.insert(0, partner)
    } else {
      outer_start = min(outer_start, partner)
      outer_end = max(outer_end, partner + 1)
    }
  }

  // What's inside those pairs belongs too, but not the full stop of `Ask for Jo "Tiny."`
  rest = marks[outer_end..first_from(marks, span.end, :opening)]
  owns_stops = text[last].is_abbreviation() or rest.any(mark => words.is_stop(mark.char))
  for at in outer_start..start { own.before.push(at) }
  for at in end..outer_end {
    if owns_stops or not words.is_stop(marks[at].char) { own.after.push(at) }
  }

  own
}

// The position of the first mark that's in this part of this word, or comes later.
fn first_from(marks: [Mark], word: Size, part: Part) -> Size {
  marks.partition_point(mark => (mark.word, Int(mark.part)) < (word, Int(part)))
}

fn written(marks: [Mark], positions: [Size]) -> Text {
  positions.map(at => "{marks[at].char}").join("")
}

// Finds the marks in order, and pairs them up. Those in a spelling count, as in "friend(s)".
fn marks_in(text: [Word]) -> List<Mark> {
  var marks = List<Mark>()
  for at, word in text {
    for char in word.opening.chars { marks.push(Mark { word: at, part: :opening, char }) }
    for char in word.spelling.chars {
      if is_paired_in_spelling(char) { marks.push(Mark { word: at, part: :spelling, char }) }
    }

    for char in word.closing.chars { marks.push(Mark { word: at, part: :closing, char }) }
  }

  var open = List<Size>()
  for at in 0..marks.size {
    mark = marks[at]
    unpaired = open.find_last_where(
      earlier => marks[earlier].partner is none and closes(mark, marks[earlier])
    )
    if (unpaired else open.find_last_where(earlier => closes(mark, marks[earlier])))
        is some(depth) {
      opener = open[depth]

      // What may be an apostrophe makes way for a spare quote, as in 'the girls' room'.
      open.truncate(if is_possessive(text, mark) { depth + 1 } else { depth })
      if marks[opener].partner is some(apostrophe) { marks[apostrophe].partner = none }
      marks[opener].partner = at
      marks[at].partner = opener
    } else if opens(text, mark) {
      open.push(at)
    }
  }

  marks
}

fn is_paired_in_spelling(char: Char) -> Bool {
  not is_apostrophe(char)
    and (brackets.any(pair => char == pair.0 or char == pair.1)
      or quotes.any(pair => char == pair.0 or char == pair.1))
}

fn opens(text: [Word], mark: Mark) -> Bool {
  brackets.any(pair => pair.0 == mark.char)
    or (quotes.any(pair => pair.0 == mark.char)
      and (mark.part is not :closing or text[mark.word].key.is_empty()))
}

fn closes(mark: Mark, opener: Mark) -> Bool {
  pair = (opener.char, mark.char)
  brackets.has(pair) or (quotes.has(pair) and mark.part is not :opening)
}

fn is_apostrophe(char: Char) -> Bool { char is '\'' | '’' | '‘' }

fn is_possessive(text: [Word], mark: Mark) -> Bool {
  word = text[mark.word]
  is_apostrophe(mark.char) and word.key.ends_with("s") and word.closing.chars.first() == mark.char
}
