// Short ways to write a history.
import flaky { Finding, Report, TestResult }

// One test's results, with P for a pass and F for a failure. Each word is a revision, and the last
// is "head". So "P FP F" passed on r0, passed at the second try on r1, and failed on head. A "-" is
// a revision that didn't run the test.
pub fn timeline(name: Str, words: Str) -> List<TestResult> {
  revisions = words.words().list()
  var history = List<TestResult>()
  for i, word in revisions {
    revision = if i == revisions.size - 1 { "head" } else { "r{i}" }
    for letter in word.bytes {
      if letter != '-' { history.push(result_of(name, revision, "ci", letter)) }
    }
  }

  history
}

// One machine's results for the tests t0, t1 and so on, with a letter for each. A "-" is a test
// that it didn't run.
pub fn job(machine: Str, revision: Str, letters: Str) -> List<TestResult> {
  var history = List<TestResult>()
  for i, letter in letters.bytes {
    if letter != '-' { history.push(result_of("t{i}", revision, machine, letter)) }
  }

  history
}

// The letters for a job that has one outcome for the tests from `first` to `last`.
pub fn only(letter: Str, first: Size, last: Size) -> Text {
  "-".repeat(first) + letter.repeat(last - first + 1)
}

// Fifty revisions on which t0 to t99 all passed on g, and then jobs such as "a x FFP". With
// "a/j x FFP", the results on machine a name the job j.
pub fn after_solid_past(jobs: [Text]) -> List<TestResult> {
  past = List.filled_by(50, n => "g r{n} {"P".repeat(100)}")
  (past + jobs).flat_map(line => {
    [runner, revision, letters] = line.words().list() else panic("a job has three words")
    (machine, name) = runner.cut('/')
    named(name else "", job(machine, revision, letters))
  })
}

pub fn named(name: Str, runs: [TestResult]) -> List<TestResult> {
  runs.map(run => TestResult { ..run, job: name })
}

fn result_of(name: Str, revision: Str, machine: Str, letter: u8) -> TestResult {
  require letter is 'P' | 'F'

  TestResult {
    test: name,
    revision,
    machine,
    outcome: if letter == 'P' { :passed } else { :failed },
  }
}

pub fn finding_of(report: Report, name: Str) -> Finding {
  report.finding(name) else panic("the report has no such test")
}

pub fn blames(report: Report) -> List<Text> {
  report.outages.map(outage => "{outage.machine} {outage.blame.name}")
}
