import system { FakeLog, FakeStdout }

const readme: Str = embed "../README.md"
const source: Str = embed "journal.stet"

test "README.md shows this program, and what it prints" {
  var stdout = FakeStdout.new()
  _ = with Console = edit stdout, Log = FakeLog.new() { main() }

  code = source.cut_text("import ").1 else panic("it imports the package")
  expect readme.contains("import local/{code}```\n\n```text\n{stdout.out.utf8_lossy()}```")
}
