// Shows a sentence with its blanks left empty.
import ./blanks { Blank }
import ./pairs
import ./words { Sentence }

// Shows a sentence as in "The ___ is down the hall." Robots tell sentences apart by this, so it has
// a full stop whether or not the sentence was heard with one.
pub fn show(heard: Sentence, blanks: [Blank]) -> Text {
  sentence = pairs.edited(heard, pairs.shed(heard, blanks.map(blank => blank.said)))
  var pieces = List<Text>(), done = 0
  for blank in blanks {
    for word in sentence[done..blank.said.start] { pieces.push(word.text()) }
    pieces.push("{sentence[blank.said.start].opening}___{sentence[blank.said.end - 1].closing}")
    done = blank.said.end
  }

  for word in sentence[done..] { pieces.push(word.text()) }
  last = sentence[sentence.size - 1]
  pieces.join(" ").trim_suffix(last.closing) + last.standard_ending()
}
