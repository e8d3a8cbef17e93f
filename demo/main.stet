// Triages a red build in a made-up project, makes the reruns that are asked for, and looks again.
import flaky { TestResult }

const suite: List<Text> = ["cart", "checkout", "login", "refund", "search", "upload"]
const ui_suite: List<Text> = ["ui_cart", "ui_home", "ui_login", "ui_menu", "ui_search"]

fn run_of(name: Str, revision: Str, machine: Str, has_passed: Bool) -> TestResult {
  TestResult { test: name, revision, machine, outcome: if has_passed { :passed } else { :failed } }
}

// Sixty good revisions, on which only upload ever needed a retry.
fn past_results() -> List<TestResult> {
  var history = List<TestResult>()
  for n in 0..60 {
    if n % 4 == 0 { history.push(run_of("upload", "r{n}", "linux-1", false)) }
    for name in suite { history.push(run_of(name, "r{n}", "linux-1", true)) }
    for name in ui_suite { history.push(run_of(name, "r{n}", "linux-2", true)) }
  }

  history
}

fn main() {
  var history = past_results()

  // The red build: checkout is really broken, upload is unlucky, and linux-2 has a full disk.
  for name in suite {
    history.push(run_of(name, "r60", "linux-1", name != "checkout" and name != "upload"))
  }

  for name in ui_suite { history.push(run_of(name, "r60", "linux-2", false)) }

  report = flaky.triage(history, "r60", budget: 8, quarantined: ["search"])
  Console.print("After the red build:\n{report.summary()}")

  // A real program would ask its CI for these, on a machine that isn't in machines_to_avoid.
  for rerun in report.reruns {
    for _ in 0..rerun.times {
      has_passed = rerun.test != "checkout"
      history.push(run_of(rerun.test, "r60", "linux-1", has_passed))
      if has_passed { break }
    }
  }

  settled = flaky.triage(history, "r60", budget: 0, quarantined: ["search"])
  Console.print("After the reruns:\n{settled.summary().trim_end()}")
}
