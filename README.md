# flaky
After a red build, this package tells you which failures deserve attention. Give it your test results and a budget for reruns. It tells intermittent tests from broken ones and from bad machines, asks for the reruns that would settle the most, and says which tests should enter or leave quarantine. It keeps no state and does no input or output.

Add it with `stet add DIR ci/flaky`, where DIR is this folder.

```stet
import ci/flaky { TestResult }

fn main() {
  // Oldest first. Each retry is a result of its own.
  history = [
    TestResult { test: "login", revision: "a1", machine: "m1", outcome: :passed },
    TestResult { test: "login", revision: "b2", machine: "m1", outcome: :failed },
    TestResult { test: "upload", revision: "b2", machine: "m1", outcome: :failed },
    TestResult { test: "upload", revision: "b2", machine: "m2", outcome: :passed },
  ]

  report = flaky.triage(history, "b2", budget: 3, quarantined: [])
  Console.print(report.summary())
}
```
```
undecided  login   passed 0, failed 1; 55.8% likely broken; background rate 4.2%
flaky      upload  passed 1, failed 1; background rate 17.9%; flaky on 1 revision
rerun      login   up to 3 times
```
Make the reruns in `report.reruns`, on machines that aren't in `report.machines_to_avoid`, and stop rerunning a test once it passes. Then add the results to the history and call `triage` again, with what's left of your budget. demo/main.stet is a program that does that. `triage` fails with `UnknownRevision` if the history has no results for the revision.

## The report
| Verdict | On this revision, the test |
|-|-|
| `:broken` | hasn't passed, and has failed too many times in a row for that to be luck |
| `:undecided` | hasn't passed, but has failed too few times, or only ran on a bad machine |
| `:flaky` | both passed and failed |
| `:passing` | only passed |
| `:not_run` | has no results |

- **Findings.** `report.findings` has one for each test, most urgent first. `report.tests(:broken)` lists names, and `report.finding(name)` looks one up. A finding's `evidence` has its counts, its streak, its `chance_broken`, the revisions on which it was flaky and its background `failure_rate()`, which leaves out past breakages. `explanation()` puts that in a line. By default, a solid test is broken after 2 failures, a new one after 6, and one that fails half the time after 11.
- **Bad machines.** `report.outages` lists the runs in which a machine failed nearly everything. Their results don't count. If other runs of those tests on that revision fail too, the machine is cleared and they do count. Until there's such a comparison it's only `:suspected`, so a revision that breaks everything stays undecided until a second machine tries it.
- **Reruns** are chosen to settle the most undecided tests, on average, with less weight on those that only a bad machine ran. The plan is the best there is for a budget of up to 250, and within one test of the best above that.
- **Quarantine.** `report.advised_to(:enter)` and `report.advised_to(:leave)` list the changes to make.

To change a threshold, pass something like `policy: flaky.Policy { confidence: 0.95 }`.

| Field | Default | What it sets |
|-|-|-|
| `confidence` | 0.99 | How sure it has to be to call a test broken. One failure is never enough |
| `breakage_rate` | 0.05 | The chance that a test is broken, before its results are seen |
| `window` | 100 | How many of a test's latest revisions give its background rate |
| `outage_percent`, `outage_tests` | 90, 5 | "Nearly everything" is this percentage of at least this many tests |
| `unrun_worth` | 0.1 | What settling a test that only a bad machine ran counts for, where a real failure counts for 1 |
| `flips_to_enter` | 2 | On how many revisions a test has to be flaky to enter quarantine |
| `passes_to_leave` | 50 | How many passes in a row let it leave |

The chances assume that a test's runs fail independently. A machine that goes bad halfway through a job hasn't failed nearly everything, so its failures count. So do those of two bad machines, if no working one ran their tests on that revision.

## What's proved
Here a run "counts" if it's in none of the report's outages.
- A test is called flaky on the revision exactly when it has both a pass and a failure there that count. It had both on each earlier or later revision that its evidence lists as flaky, too.
- A test is called broken only if it has a failure that counts on the revision, and no pass that does.
- Every test in the history gets a finding. One that ran on the revision and has no pass that counts is broken or undecided.
- A test is advised to enter quarantine only if it has a pass that counts on the revision.
- The requested reruns add up to no more than the budget, and are all for undecided tests.
- `triage` fails exactly when the revision has no results. The proofs cover calls that return, and don't rule out a panic.

## What's only tested
- Which runs are attributed to a bad machine, and that they leave no trace in rates, streaks or the rest of the quarantine advice.
- The estimates, the line between broken and undecided, and the thresholds for quarantine.
- That the plan for reruns is the best, by comparing small cases with every possible plan.
- Accuracy, on a simulated CI (tests/season.tests). It found all 92 outages and blamed no other machine, called 97% of the breakages broken after one round of reruns, and was wrong in 1.3% of its broken verdicts.
- Size: a million results take under a second (test/large.stet).
