# flaky
After a red build, this package tells you which failures deserve attention. You give it your test results and a budget for reruns. It tells intermittent tests from broken ones and from bad machines, asks for the reruns that would settle the most, and says which tests should enter or leave quarantine. It keeps no state and does no input or output.

## Triaging a build
In your own project, run `stet add DIR ci/flaky`, where DIR is this folder. Then save this program as src/main.stet, and run `stet run src/main.stet`.

```stet
import ci/flaky { TestResult }

fn main() {
  // Oldest first. Each retry is a result of its own.
  history = [
    TestResult { test: "login", revision: "a1", machine: "m1", outcome: :passed },
    TestResult { test: "login", revision: "b2", machine: "m1", outcome: :failed },
    TestResult { test: "upload", revision: "b2", machine: "m1", outcome: :failed },
    TestResult { test: "upload", revision: "b2", machine: "m2", outcome: :passed },
  ]

  report = flaky.triage(history, "b2", budget: 3, quarantined: [])
  Console.print(report.summary())
}
```
It prints this:
```
undecided  login   passed 0, failed 1; 55.8% likely broken; background rate 4.2%
flaky      upload  passed 1, failed 1; background rate 17.9%; flaky on 1 revision
rerun      login   up to 3 times
```
Make the reruns in `report.reruns`, on machines that aren't in `report.machines_to_avoid`, and stop rerunning a test once it passes. If every machine is in that list, rerun each test on one that hasn't failed it. Then add the results to the history and call `triage` again, with what's left of your budget. `triage` fails with `UnknownRevision` if the history has no results for the revision.

To see that done on a made-up project, run `stet run demo/main.stet` in this folder. It prints the report on a red build, makes the reruns, and prints the report again.

## Words that this page uses
- A *result* is one pass or failure of one test. A *rerun* asks for one more.
- A *job* is all the results with one job name, machine and revision. Naming jobs is optional. A machine's results that name none on one revision are grouped like one job.
- A *round* is a job's first attempt at each test, or its second attempt at each, and so on. Machines are judged by their rounds.
- A round is *large* if it has at least 5 tests, and *failing* if it failed at least 90% of them. One that isn't failing *mostly worked*, even if it failed 89%. The policy can change both numbers.
- An *outage* is a failing round that's put down to its machine. A result *counts* if it's in no outage, not even a suspected one, and is *discounted* otherwise.
- A test's *streak* is its failures in a row, on this revision and on its neighbours as far as one where it passed. Its *flips* are the recent revisions on which it was flaky.

## The report
Each test gets one of these verdicts.

| Verdict | On this revision, the test |
|-|-|
| `:broken` | hasn't passed on any machine, and has failed too many times in a row for that to be luck |
| `:undecided` | has no pass that counts, but has failed too few times, only ran on a bad machine, or passed on one |
| `:flaky` | both passed and failed |
| `:passing` | only passed |
| `:not_run` | has no results |

- **Findings.** `report.findings` has one for each test, most urgent first. `report.tests(:broken)` lists names, and `report.finding(name)` looks one up. A finding's `evidence` has its counts, its streak, its `chance_broken`, the revisions on which it was flaky and its background `failure_rate()`. `explanation()` puts that in a line. By default, a solid test is broken after 2 failures, a new one after 6, and one that fails half the time after 11.
- **Background rates** leave out what were probably past breakages. A past streak of two or more failures with no pass is left out if it's at least 90% likely to have been a breakage, or reaches the policy's `confidence` if that's lower. The shortest streaks are judged first, each against the rate so far. A verdict still needs the full confidence.
- **Bad machines.** `report.outages` lists the outages. A large failing round is one unless its tests fail in other rounds on that revision too. Then it's *cleared*, and its results count. A few tests that were already failing aren't enough for that. If enough of its failed tests pass elsewhere, it's `:confirmed`, and the other rounds are judged without it. Until one of those happens it's only `:suspected`, so a revision that breaks everything stays undecided until a second machine tries it. A round is *contradicted* if a test that it failed passed on that revision in a round that mostly worked. Then only rounds that mostly worked can clear it, and while it's suspected it can't help to clear another.
- **Machines that are down.** After an outage, a machine is *down* until it's seen to work. If a failing round began in that time, or had any of its failures then, it's discounted whole as `:not_recovered`. A large one is judged as usual if it's confirmed itself, or if the outage was only suspected.
- **Reruns** are chosen to settle the most undecided tests, on average, with less weight on those that only a bad machine ran. By the package's own estimate, the plan is the best there is for a budget of up to 250, and within one test of the best above that. A test that passed only on a bad machine has `has_discounted_pass` set, and stays undecided however often it fails. It's rerun like any other until its failures would have made it broken, and then gets no more.
- **Quarantine.** `report.advised_to(:enter)` and `report.advised_to(:leave)` list the changes to make. Pass the tests that are in quarantine now as `quarantined: ["upload"]`.

## Naming jobs
If your CI knows each result's job, pass its name. It's optional, and an empty name means none.

```stet
TestResult { test: "login", revision: "b2", machine: "m1", outcome: :failed, job: "build-812" }
```
Keep a job's results in the order in which they ran, though other results may come between them. Each job is judged by itself, so a good one doesn't hide a bad one on the same machine.

Names also catch a machine that goes bad partway. If a job's first round mostly worked, and it failed at least 10 different tests after its last pass, it's *cut* just after that pass. The two parts are judged as separate jobs. Its first attempts before the cut still count, and what follows is treated like any other round that failed everything:
```
outage  m1  went bad partway; failed 60 of 60 in job build-812; 3 of 3 passed elsewhere
```
An outage's `job` is its job's name, or is empty, and `is_after_cut` says whether it came after a cut. Results with no job are never cut.

## Listing known flaky tests
If you already know that a test is unreliable, say from a bug report, list it. The list is optional, and names are compared exactly.

```stet
report = flaky.triage(history, "b2", budget: 3, known_flaky: ["upload"])
```
```
quarantine  upload  listed as known flaky
```
A listed test is advised to enter quarantine straight away, even if it wasn't run on the revision. The exception is one that has no pass that counts there, and a failure that counts or is in a suspected outage. It's *held back* for now, since it may be really broken. Once it's in, it stays in however often it passes. When you take it off the list the usual rule for leaving applies, and the passes that it had while listed count.

The list changes no verdict, evidence, outage or rerun. A listed test's finding has `is_known_flaky` set, and a listed name with no results gets no finding.

## The policy
To change a threshold, pass something like `policy: flaky.Policy { confidence: 0.95 }`.

| Field | Default | Range | What it sets |
|-|-|-|-|
| `confidence` | 0.99 | 0.001 to 0.999 | How sure it has to be to call a test broken. One failure is never enough |
| `breakage_rate` | 0.05 | 0.001 to 0.999 | The chance that a test is broken, before its results are seen |
| `window` | 100 | 1 or more | How many of a test's latest revisions give its background rate |
| `outage_percent` | 90 | 51 to 100 | What percentage of its tests a failing round has failed |
| `outage_tests` | 5 | 1 or more | How many tests make a round large |
| `cut_tests` | 10 | 1 or more | How many different tests a job has to fail after its last pass to be cut. If `outage_tests` is larger, that applies |
| `unrun_worth` | 0.1 | Above 0, up to 1 | What settling a test that only a bad machine ran counts for, where a real failure counts for 1 |
| `flips_to_enter` | 2 | 1 or more | On how many revisions a test has to be flaky to enter quarantine |
| `passes_to_leave` | 50 | 1 or more | How many passes in a row let it leave |

The budget has to be 0 or more. A value that's out of range at run time panics in your program, so test one that comes from a setting first. For example, `flaky.Chance.of(x)` returns none if x can't be a `confidence`.

## Limits
**The history is taken as it comes.**
- A result that's delivered twice counts twice, since it looks just like a retry. Remove repeats first.
- Branches aren't told apart, so a streak can span them, and a breakage on one can make a single failure on another enough.
- A test that fails on only one platform looks flaky, so triage each platform's history apart.

**The chances are estimates.**
- They assume that a test's results are independent. An earlier flake doesn't excuse today's failure, so a flaky test with enough bad luck is called broken.
- A history can't prove what an old streak was. A very flaky test's short breakages look like luck, so they still count in its rate.
- The plan for reruns is best only by its own estimate. It can spend a rerun on a test with a discounted pass, which only a pass would settle, ahead of one that either outcome would.

**Quarantine advice can miss a breakage.**
- Triaging an older revision can quarantine a test that's broken on a later one, as when builds finish out of order.
- A test can be released while its only result on the revision is a failure in a suspected outage.
- A listed test that's really broken is advised to enter if it wasn't run on the revision, or only ran in outages that are confirmed or not recovered. It still gets its verdicts and reruns.

**A bad machine can be missed, or be cleared or recover too easily.** Its failures then count, so healthy tests can be called flaky or broken. That happens in these cases:
- Its results name no job, and it went bad partway, or also ran a good job on that revision. The good and the bad can then be judged as one.
- It went bad partway through a job that isn't cut. One late pass hides the failures before it, a job's last few tests are too few, and a job whose first round was failing is never cut.
- Its jobs each have fewer than `outage_tests` tests. Jobs too small for an outage can't show a bad machine, so leave those unnamed.
- It passed just enough for a round to have mostly worked, such as 11 tests of 100, or one retry of four. That round's failures count even if the machine is down, and can clear its other rounds.
- A second bad machine failed the same tests, and none of them has passed on that revision in a round that mostly worked. The two clear each other, since that's also how a revision that breaks everything looks. Swapping shards between two bad machines can lead to this.
- Two bad machines each failed a retry that left out the tests that passed. A contradiction doesn't carry over to a machine's other rounds, or its other jobs, so those retries clear each other.
- Three of its failed tests, which hadn't already been failing, failed again elsewhere because they're broken or flaky. That clears it for all of its failures.
- It had a large round that counts, and so recovered, without really working. Failing four tests of five is enough. So is failing all five, if it was only suspected and they failed elsewhere too.

**A real breakage can stay undecided.** That happens in these cases:
- It made one machine fail nearly everything, and no other machine has tried those tests, apart from ones that are down after a confirmed outage. The machine is only suspected, however often it fails them. If every machine is then to be avoided, and has failed those tests, there's nowhere left to rerun them.
- It broke enough tests at a job's end for the job to be cut. They stay undecided, and their machine suspected, until they fail elsewhere.
- It made machines fail nearly everything, but one of those tests passed in a round that mostly worked. Those rounds stay discounted unless rounds that mostly worked clear them.
- The test passed on that revision on a bad machine, even if that pass was false.
- It failed in a failing round that began while its machine was down. That round stays discounted, even if the machine is mended before it ends.

**A machine can stay down.** Only a large round brings it back, however many small jobs it passes. So a retired machine is avoided for good, and has a line in every summary.

**Some calls are slow.**
- `report.finding(name)` searches the findings each time, and calling it for each of 100,000 tests took 28 s. Loop over `report.findings` instead.
- `summary()` pads every name to the longest. One name of 20 KB among 20,000 undecided tests makes a summary of 400 MB.
- A chain of rulings is slow, since each link costs another pass over the history, which is up to about 0.7 s for a million results:
  - A series of revisions each break everything, and are each settled by just three or four reruns on the machine that ran the one before. Each link costs two passes if a contradicted round anywhere in the history is still suspected.
  - A series of rounds can each only be confirmed once the one before has been. If that takes a cleared machine's reruns, all of the clearing is done again too.

## What's proved
In short, the compiler has proved these for every report that `triage` returns:
- A test is called flaky only if it both passed and failed on the same revision. It's never called broken after just one failure, or on a revision where it passed.
- A result in an outage never counts against a test, and only a failing round can be an outage.
- The reruns never exceed the budget, and are only for undecided tests.
- No test is sent to quarantine while it has no pass that counts on the revision, and a failure there that counts or is in a suspected outage.

The rates and chances, the choice of reruns, the finer rules on which machine to blame, and the wording are only tested.

### The exact account
These are claims of `triage`, for every history, budget, policy and list of known flaky tests. The proofs cover calls that return, so they don't rule out a panic or an endless loop.

**Verdicts**
- Every test in the history gets exactly one finding, and no other name gets one. Its passes and failures on the revision are those that count, and the rest are its `discounted`. It has `has_discounted_pass` exactly when one of the rest is a pass.
- A test is called flaky exactly when it has both a pass and a failure that count on the revision. Its evidence lists just the revisions on which it had both, each once.
- A test that passed on the revision, on any machine, is never called broken there.
- A test is called broken exactly when it has a failure that counts on the revision and no pass there at all, its streak is at least two, and its `chance_broken` reaches the policy's confidence. Any other test that ran there and has no pass that counts is undecided.
- One failure never makes a test broken. It has a second that counts, on this revision or on one where it has no pass that does. A streak is never longer than the test's failures that count. Its exact length, and the chance, are only tested.

**Bad machines.** A job that's cut is two jobs here, and these rules use two more terms:
- A round's failures are *reproduced* if both of these are so on its revision. "Three" means all, if it has fewer.
  - Nearly all of them, or three of the new ones, also failed in a round that mostly worked or on another machine. A failure is new unless the test also failed the last time that it ran in a round that mostly worked.
  - If rounds that mostly worked ran three of its failed tests, nearly all that they ran failed there too. A test that failed there and also passed is taken to have failed.
- A round is *vouched for* if rounds that mostly worked ran three of its failed tests, and reproduced its failures by themselves.

The rules:
- A result in an outage leaves no trace in its test's counts, streak, background, chance, passes in a row or flips. It changes the verdict in just two ways: a test whose only results on the revision are in outages is undecided, and not `:not_run`, and one that passed in an outage there is never broken. It changes the advice in just one: a failure in a suspected outage can keep a listed test out of quarantine.
- Each outage is one whole failing round, and is large unless it's `:not_recovered`. Its job, machine, revision, `is_after_cut` and count of failures are right.
- Every large failing round is an outage, unless its failures were reproduced. So is the first round after a cut.
- A cut never costs a job its good part. If a job's first round, taken whole, mostly worked, then every first attempt up to its last pass counts, pass or fail.
- Results that name no job are never cut.
- A round that's vouched for is never an outage, unless it's `:not_recovered`.
- A large contradicted round is an outage unless it's vouched for. Until it is, its failures don't help to reproduce another round's.
- No outage is left suspected if its `elsewhere` would confirm it, by having compared three of its failed tests without nearly all of those failing too. That those counts are right, and leave out the rounds that are confirmed, is only tested.
- A failing round is a confirmed or `:not_recovered` outage if any of its failures came while its machine was down after a confirmed outage. Here that's from the outage's first result, and from each of its failures, until the machine begins a large round that mostly worked. That suspected and `:not_recovered` outages take a machine down too, and that it comes back, is only tested.
- An outage is `:not_recovered` only if another on its machine began before it ended. That one is confirmed, or else it's large and this one is small. A machine is to be avoided only if it had a confirmed or suspected outage.

These rules still let an outage help to clear another machine's round, whose failures then count. It's only tested that the failures which clear a round are never in a `:confirmed` or `:not_recovered` outage.

**Quarantine.** A test has *only failed* if it has a failure that counts on the revision, and no pass that does. It's *held back* if it has no pass that counts there, and a failure that counts or is in a suspected outage. So one whose failures there are all in confirmed or `:not_recovered` outages isn't, even if it's really broken.
- No test that's held back is advised to enter, whether it's listed as known flaky or not.
- A listed test is advised to enter exactly when it isn't in quarantine and isn't held back.
- Any other test is advised to enter exactly when it isn't in quarantine, has a pass that counts on the revision, and has at least `flips_to_enter` flips. It has then both passed and failed on at least that many revisions. That no recent flip is missed, and that old ones are forgotten, is only tested.
- A test is advised to leave exactly when it's in quarantine, isn't listed, hasn't only failed, and its last `passes_to_leave` results that count all passed. So a listed test is never advised to leave.
- A finding has `is_known_flaky` exactly when its test is listed. The list changes nothing else in the findings but the advice for the tests on it, and doesn't change the outages or the machines to avoid. That it doesn't change the reruns, or the findings' order, is only tested.

**The rest**
- The requested reruns add up to no more than the budget, and are all for undecided tests. That any are requested, and that they stop for a test with a discounted pass, is only tested.
- `triage` fails exactly when the revision has no results.
- `report.tests`, `report.advised_to` and `report.finding` give just what's in `report.findings`.

## What's only tested
The tests/plain_*.tests files hold slow, plain models that share no code with the package. It's compared with them on generated histories and policies, with job names and without. The findings are compared with a list of known flaky tests too.

Each of these is only tested:
- Which failing rounds may clear another, beyond what's above, whether an outage is confirmed or suspected, its `elsewhere`, and when a machine is down (tests/plain_machines.tests).
- That a bad machine's failures stay discounted whichever tests are rerun on a good one, if none is flaky and the broken ones were already failing. Also that it's avoided until it has had a large round that counts, though for a suspected machine that can be one in which it failed every test (tests/generated_outages.tests).
- Streaks, background rates, chances, flips, and the order of the findings (tests/plain_findings.tests and tests/backgrounds.tests).
- That the plan for reruns is the best, by its own estimate, for budgets up to 250, and within one test of the best above that (tests/plain_reruns.tests and budget.tests).
- That the list of known flaky tests changes no rerun, nor the order of the findings (tests/known_flaky.tests).
- The wording of `summary()` and `explanation()`, and that no name can forge a line, by examples. An outage's reason is also checked against its counts on generated histories.
- That generated policies and budgets cause no panic. Indexes and sums that the compiler can't show to be safe are checked at run time.
- Accuracy, on a simulated CI (tests/season.tests). It found all 92 outages and blamed no other machine, called 98% of the breakages broken after one round of reruns, and was wrong in 1.4% of its broken verdicts. The test fails below 90% or above 2%.
- Speed. test/large.stet triages a million results, with job names and without, and with every test listed. Each takes a second or two, or up to four if nearly every result is in an outage, though the script doesn't fail if it's slower.

## Working on the package
Check a change with `stet prove --thorough`, and then `stet test --thorough --scripts`.

- flaky.stet has `triage`, which is the place to start. It finds the outages (machines.stet, which introduces its own steps), judges each test (findings.stet), and plans the reruns (reruns.stet and budget.stet).
- rules/ defines the names that the claims use. proofs/ has the lemmas and the proofs' own terms, in a file for each module, and one for cuts. Neither is compiled.
- tests/ has a file of examples for each topic. Generated tests of outages go in generated_outages.tests, the plain models in plain_*.tests, and shared helpers in helpers.tests. limits.tests shows limits that belong to no one topic.

This table says where each rule in NOTES.md is checked. The claims are those of `triage`, unless they're marked as lemmas, and the tests are files in tests/. For rules 14 and up, a claim covers only the part that the exact account gives.

| Rule | Claims | Tests |
|-|-|-|
| 1 | `flaky_needs_both_outcomes` | verdicts |
| 2 | `outages_leave_no_trace` | outages, generated_outages |
| 3 | The one on the sum of the reruns | reruns |
| 4 | `each_test_has_one_finding`, `no_failure_is_dropped`, `verdicts_fit_the_results`, `broken_means_sure`, `broken_tests_never_passed` | verdicts, discounted_passes, plain_findings |
| 5 | `held_back_tests_never_enter` | quarantine, known_flaky |
| 6 | `contradictions_stand` | contradictions |
| 7 | `bad_parts_are_outages` | cuts |
| 8 | `good_parts_count` | cuts |
| 9 | `outages_are_real`, and the lemma `unnamed_results_are_never_cut`. The summary is only tested | cuts, jobs, wording |
| 10 | `listed_tests_never_leave` | known_flaky |
| 11 | The lemma `list_only_changes_its_advice`. The reruns are only tested | known_flaky |
| 12 | `down_time_is_discounted` | recovery |
| 13 | `no_suspect_is_refuted`. The comparison's counts are only tested | rulings, plain_machines |
| 14 | `each_test_has_one_finding`, `listed_tests_are_marked` | jobs, known_flaky, quarantine |
| 15 | None | outages, plain_findings, plain_machines |
| 16 | None | verdicts, plain_findings |
| 17 | `outages_are_real`, `bad_parts_are_outages` | cuts |
| 18 | `outages_are_real`, `bad_rounds_are_outages` | jobs, plain_machines |
| 19 | `bad_rounds_are_outages`, `vouched_rounds_count` | rulings, plain_machines |
| 20 | None | rulings, generated_outages, plain_machines |
| 21 | `contradictions_stand` | contradictions, plain_machines |
| 22 | `down_time_is_discounted`, `relapses_have_causes`, `all_went_down` | recovery, plain_machines |
| 23 | `conduct_is_borne_out`, `advice_is_exact` | quarantine, known_flaky, plain_findings |
| 24 | `outages_leave_no_trace` | discounted_passes, plain_findings |
| 25 | None | wording |
| 26 | None | known_flaky |
