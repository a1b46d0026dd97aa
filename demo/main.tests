import system { FakeStdout }

fn run(page_height: u16) -> (u8, Text) {
  var stdout = FakeStdout.new()
  code = with Console = edit stdout { show(page_height) }
  (code, stdout.out.utf8_lossy())
}

test "every title is drawn in full, on any page that's tall enough" {
  page_height = u16(each(19..80))
  (code, page) = run(page_height)
  expect code == 0 and page.lines().size == page_height + 1
  for room in rooms() {
    for talk in room {
      expect wrap(talk.title).all(line => page.contains("| {line} "))
    }
  }
}

test "a short page is explained by title" {
  (code, page) = run(18)
  expect code == 1
  expect page.starts_with("18 rows are too few. These need 19:\n  2  Keynote: Time flies\n")
}
