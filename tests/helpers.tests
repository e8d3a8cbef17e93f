// Short ways to write a history, to triage it and to read the report.
import flaky { Finding, Policy, Report, TestResult, triage }

// The letters for a run of t0 to t99, or of t0 to t49, that has one outcome.
pub const all_pass = "P".repeat(100)
pub const all_fail = "F".repeat(100)
pub const fifty_fail = "F".repeat(50)

// One test's results, with P for a pass and F for a failure. Each word is a revision, and the last
// is "head". So "P FP F" passed on r0, passed at the second try on r1, and failed on head. A "-" is
// a revision that didn't run the test.
pub fn timeline(name: Str, words: Str) -> List<TestResult> {
  revisions = words.words().list()
  var history = List<TestResult>()
  for i, word in revisions {
    revision = if i == revisions.size - 1 { "head" } else { "r{i}" }
    for letter in word.bytes {
      if letter != '-' { history.push(result_of(name, revision, "ci", letter)) }
    }
  }

  history
}

// One machine's results for the tests t0, t1 and so on, with a letter for each. A "-" is a test
// that it didn't run. The results name no job.
pub fn results_on(machine: Str, revision: Str, letters: Str) -> List<TestResult> {
  var history = List<TestResult>()
  for i, letter in letters.bytes {
    if letter != '-' { history.push(result_of("t{i}", revision, machine, letter)) }
  }

  history
}

// The letters for a run that has one outcome for the tests from `first` to `last`.
pub fn only(letter: Str, first: Size, last: Size) -> Text {
  "-".repeat(first) + letter.repeat(last - first + 1)
}

// Reads lines such as "a x FFP", which has machine a's results on revision x. With "a/j x FFP",
// they name the job j.
fn from_lines(lines: [Text]) -> List<TestResult> {
  lines.flat_map(line => {
    [runner, revision, letters] = line.words().list() else panic("a line has three words")
    (machine, name) = runner.cut('/')
    named(name else "", results_on(machine, revision, letters))
  })
}

// Fifty revisions on which t0 to t99 all passed on g, and then these lines.
pub fn after_solid_past(lines: [Text]) -> List<TestResult> {
  from_lines(List.filled_by(50, n => "g r{n} {all_pass}") + lines)
}

// Triages x, after the solid past and these lines, with a budget of 20.
pub fn report_of(
  lines: [Text],
  known_flaky: [Text] = [],
  quarantined: [Text] = [],
  policy: Policy = Policy {},
) -> Report {
  triage(after_solid_past(lines), "x", 20, quarantined, policy, known_flaky)
}

// Triages "head" in a history of just these lines, with no budget.
pub fn report_without_past(lines: [Text], policy: Policy = Policy {}) -> Report {
  triage(from_lines(lines), "head", budget: 0, policy: policy)
}

pub fn named(name: Str, runs: [TestResult]) -> List<TestResult> {
  runs.map(run => TestResult { ..run, job: name })
}

fn result_of(name: Str, revision: Str, machine: Str, letter: u8) -> TestResult {
  require letter is 'P' | 'F'

  TestResult {
    test: name,
    revision,
    machine,
    outcome: if letter == 'P' { :passed } else { :failed },
  }
}

pub fn finding_of(report: Report, name: Str) -> Finding {
  report.finding(name) else panic("the report has no such test")
}

pub fn blames(report: Report) -> List<Text> {
  report.outages.map(outage => "{outage.machine} {outage.blame.name}")
}

// The results that are in none of the report's outages.
pub fn results_that_count(history: [TestResult], report: Report) -> List<TestResult> {
  var counted = List<TestResult>()
  for at, run in history {
    if not report.outages.any(outage => outage.positions.has(at)) { counted.push(run) }
  }

  counted
}
