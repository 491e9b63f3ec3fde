import ./src/books { random_book }
import ./src/printed { expect_true_report }

test "a drawn manual's report is true, and its verdicts agree with it" (seed: u64) {
  book = random_book(seed)
  read_back = Manual.read(book.json())
  passes = read_back.check().all(verdict => verdict.findings.is_empty())
  expect passes == (expect_true_report(book, read_back.report()) == 0)
}

test "a manual with a misspelled name can't be had" {
  json = random_book(0).json().replace(`"hazard":"shock"`, `"hazard":"schock"`)
  expect Manual.read(json) fails Invalid { .. }
}
