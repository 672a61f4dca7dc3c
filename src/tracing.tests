import ./helpers { Exchanges, Tokens, lessons_from, plain_words, spoken, trained }
import ./lineage { Plan }
import ./words { Word }

// The words as the player sees them, apart from capitals and punctuation.
fn plain(text: [Word]) -> Set<Text> { Set.of(plain_words(words.show(text))) }

test "every sentence leads back to a lesson, and gains only its askers' words on the way" (
  exchanges: Exchanges,
  asked: Tokens,
  seed: Int,
) {
  taught = lessons_from(exchanges)
  line = trained(Plan { taught, seed }, 4)

  question = words.parse(spoken(asked))
  remarks = line.generations[4].robot.answer(question)
  expect remarks.is_empty() == taught.is_empty()
  for remark in remarks {
    links = ancestry(line, Link { generation: 4, place: remark.source })
    expect links.map(link => link.generation) == [4, 3, 2, 1, 0]

    var available = plain(question)
    for link in links[..4] {
      visit = line.generations[link.generation].heard[link.place.lesson].visit
      expect plain(taught.flat_map(lesson => lesson.question)).has_all(plain(visit.question))
      available.add_all(plain(visit.question))
    }

    origin = links[4].place
    available.add_all(plain(taught[origin.lesson].reply[origin.sentence]))
    expect available.has_all(plain(remark.sentence))
  }
}
