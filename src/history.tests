import ./helpers { lessons_in, trained }
import ./lineage { Plan }
import ./samples

test "a habit is news when it's new, and again when it becomes policy" {
  taught = lessons_in("Hello => Do come in. Wipe your feet.")
  expect tell(trained(Plan { taught, demonstrations: 3 }, 2), 1) == [
    "Robot 2 overhears 3 conversations, and replaces Robot 1.",
    "  new policy: tell everyone \"Wipe your feet.\"",
    "Robot 3 overhears 3 conversations, and replaces Robot 2.",
  ]
}

// The game is dull if nothing changes, or if everything does at once.
test "in most games the samples wear away gradually, and a policy appears" {
  var gentle_starts = 0, with_losses = 0, with_policy = 0
  for seed in 0..40 {
    line = trained(Plan { taught: samples.all(), seed }, 5)
    kept = line.generations.map(generation => samples.all().count(sample => {
      generation.robot.answer(sample.question).map(remark => remark.sentence) == sample.reply
    }))

    news = tell(line, 1)
    if kept[1] >= 5 and kept[5] < kept[1] { gentle_starts += 1 }
    if news.count(item => item.starts_with("  lost")) >= 2 { with_losses += 1 }
    if news.any(item => item.starts_with("  new policy")) { with_policy += 1 }
  }

  expect gentle_starts > 20 and with_losses > 20 and with_policy > 20
}
