// Moves words from one text into another, with the capitals and punctuation for their new place.
import ./pairs
import ./spans { Graft, Span }
import ./words { Question, Sentence, Word, occurs_in }

// A sentence of a reply, and which words of a question are to go in its blanks.
pub data Draft { sentence: read Sentence, grafts: List<Graft> }

// Blanks can lengthen a sentence until it has this many more words than the question.
const room_beyond_question = 20

// A blank that has no graft keeps its old words, which is how one visitor's name ends up being said
// to everybody.
pub fn fill(drafts: [Draft], question: Question) -> List<Sentence> {
  claim result.size == drafts.size
    and every at, sentence in result { is_filled_from(sentence, drafts[at].sentence, question) }

  fitted = drafts.map(draft => {
    Draft { sentence: draft.sentence, grafts: within_room(draft.sentence, question, draft.grafts) }
  })

  edits = exchange_pairs(fitted, question)
  var filled = List<Sentence>(), start = 0
  for draft in fitted {
    filled.push(grafted(pairs.edited(draft.sentence, edits, start), question, draft.grafts))
    start += draft.sentence.size
  }

  filled
}

// Takes the reply as one text, since a pair may close in a later sentence: "Ask Jo (ext. 12)."
fn exchange_pairs(drafts: [Draft], question: Question) -> pairs.Edits {
  var text = List<Word>(), grafts = List<Graft>()
  for draft in drafts {
    for graft in draft.grafts {
      grafts.push(Graft { ..graft, into: graft.into.moved(text.size) })
    }

    text.extend(draft.sentence)
  }

  pairs.exchange(text, question, grafts)
}

// The sentence has only the model's words and the question's, and not too many.
pub spec fn is_filled_from(sentence: Sentence, model: Sentence, question: Question) -> Bool {
  sentence.size <= max(model.size, question.size + room_beyond_question)
    and every word in sentence { occurs_in(word, model) or occurs_in(word, question) }
}

pub spec fn are_filled_from(filled: [Sentence], models: [Sentence], question: Question) -> Bool {
  filled.size == models.size
    and every at, sentence in filled { is_filled_from(sentence, models[at], question) }
}

spec fn growth(grafts: [Graft]) -> Int {
  grafts.sum(graft => (graft.from.end - graft.from.start) - (graft.into.end - graft.into.start))
}

// Without a limit, a phrase that's part of its own filler would grow at every handover.
fn within_room(sentence: Sentence, question: Question, offered: [Graft]) -> List<Graft> {
  claim sentence.size + growth(result) <= max(sentence.size, question.size + room_beyond_question)

  var fitted = List<Graft>(), spare = max(0, question.size + room_beyond_question - sentence.size)
  for graft in offered {
    var from = graft.from.last_words(graft.into.size() + spare)

    // Punctuation that stands alone can't take the blank's opening bracket.
    while question[from.start].key.is_empty() { from = from.last_words(from.size() - 1) }

    spare -= from.size() - graft.into.size()
    fitted.push(Graft { ..graft, from })
  }

  fitted
}

// Returns `target` with one subject from `source` in place of one of its own.
pub fn swap_one(target: Sentence, source: [Word], graft: Graft) -> Sentence {
  claim every word in result { occurs_in(word, target) or occurs_in(word, source) }
  claim result.size <= target.size + source.size

  grafted(pairs.edited(target, pairs.exchange(target, source, [graft])), source, [graft])
}

fn grafted(target: Sentence, source: [Word], grafts: [Graft]) -> Sentence {
  claim every word in result { occurs_in(word, target) or occurs_in(word, source) }
  claim result.size == target.size + growth(grafts)

  var filled = List<Word>(), done = 0
  for graft in grafts {
    filled.extend(target[done..graft.into.start])
    filled.extend(transplant(source, graft.from, target, graft.into))
    done = graft.into.end
  }

  filled.extend(target[done..])
  filled
}

// Returns the words at `from` in `source`, with the punctuation and capitals to replace the words
// at `into` in `target`.
fn transplant(source: [Word], from: Span, target: [Word], into: Span) -> List<Word> {
  claim every word in result { occurs_in(word, source) }
  claim result.size == from.size()

  var moved = copy source[from.start..from.end]
  replaced = target[into.start]
  if words.starts_sentence(target, into.start) and replaced.is_capitalized() {
    moved[0] = moved[0].capitalized()
  } else if words.starts_sentence(source, from.start)
      and not replaced.is_capitalized()
      and not words.is_initial(source, from.start) {
    moved[0] = moved[0].uncapitalized()
  }

  last = moved.size - 1
  moved[0] = moved[0].punctuated(replaced.opening, moved[0].closing)
  moved[last] = moved[last].punctuated(moved[last].opening, target[into.end - 1].closing)
  moved
}
