// Helpers for the tests that run the whole command, which are in the file for their subject. Each
// first looks at the lines that it's about, and then compares the whole report with a recorded one.
import server/scenarios { CommandResult, run_command }
import ./main { with_tool }

// What `play` prints for a scenario that has no mistake.
pub fn report_of(scenario: Str, options: Str = "") -> Text {
  var printed = ""
  with_tool(() => {
    result = run_command("play - {options}", input: scenario)
    expect result == CommandResult { stdout: result.stdout }
    printed = result.stdout
  })

  printed
}

const reports = embed "recorded/"

// The report in recorded/NAME.txt.
pub fn recorded(name: Str) -> Text {
  (_, contents) =
    reports.first_where(((file, _)) => file == "{name}.txt") else panic("no report has that name")
  contents.utf8_lossy()
}

fn is_heading(line: Str) -> Bool { line.starts_with("[") or line.starts_with("  duplicate: ") }

// The heading of each issue and each duplicate.
pub fn headings(report: Str) -> List<Str> { report.lines().filter(line => is_heading(line)) }

// The line that counts each laptop's issues and events.
pub fn counts(report: Str) -> List<Str> { report.lines().filter(line => line.starts_with("== ")) }

// The headings, under the lines that say whose they are.
pub fn outline(report: Str) -> List<Str> {
  report.lines().filter(line => line.starts_with("== ") or is_heading(line))
}

// One column of the table of syncs.
pub fn column(report: Str, title: Str) -> List<Str> {
  table_text = report.split_text("\n\n").first_where(part => part.starts_with("sync  caller"))
    else panic("the report has no table of syncs")
  rows = table_text.lines().map(row => cells(row))
  at = rows[0].find(title) else panic("no column has that title")
  rows[1..].map(row => row[at])
}

fn cells(row: Str) -> List<Str> {
  row.split_text("  ").map(cell => cell.trim()).filter(cell => not cell.is_empty())
}
