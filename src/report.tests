import ./books { random_book }
import ./printed { expect_true_report }
import ./source

test "the reports on a fixed set of manuals are true, and have every kind of line many times" {
  set_time_limit(120s)
  samples = ["PASS", "FAIL", "SKIP", " (if ", "languages: de, ", "variants: small, bigger\n"]
  var counts = Map<Text, Int>()
  for seed in 0..1000 {
    book = random_book(u64(seed))
    manual = source.read_manual(book.json())
    report = render(manual, coverage.check(manual))
    _ = expect_true_report(book, report)
    for sample in samples {
      if report.contains(sample) { counts.increment(sample) }
    }
  }

  expect counts.size == samples.size and counts.all((_, count) => count >= 20)
}
