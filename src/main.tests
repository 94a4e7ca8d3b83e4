// The tests in commands/ run the real main on a simulated machine, with a file for each subject.
// Only this file can see main, so it gives them `with_book`.
import glue
import server/scenarios { write_file }
import ./legacy { Legacy }

pub const sample: [u8] = embed "../examples/book.json"

// Runs a scene on a machine that has main, and the example book as book.json.
pub fn with_book(scene: fn()) {
  scenarios.run(main, autostart: false, () => {
    write_file("book.json", sample)
    scene()
  })
}

test "if the old function doesn't answer, no agreement is called clean" {
  Legacy.margin_calls.answer_next(each(:timed_out, :failed(glue.LibraryError {
    message: "raised",
  })))

  expect probe_all(book.parse(sample)) fails Failure { code: 3, .. }
}
