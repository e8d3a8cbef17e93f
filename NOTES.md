# Notes

## Open questions about the spec
None.

## Rules that must always hold
1. A test is called flaky only after it both passed and failed on the same revision.
2. Runs attributed to a bad machine never count against a test.
3. The requested reruns never exceed the budget.
4. A case that isn't settled is labeled undecided. No failure is dropped, and a test that passed on a revision, on any machine, is never called broken there.
5. Quarantine never hides a real breakage: a test is never sent there, even if it's listed as known flaky, while it has no pass that counts on this revision, and a failure there that counts or is in a suspected outage.
6. A failing round that a working machine has contradicted is never cleared by another failing round.
7. The first round after a cut is an outage, unless its failures were reproduced in a round that mostly worked or on another machine.
8. A cut never costs a job its good part: every first attempt before the cut counts, pass or fail.
9. Naming jobs is optional: a history that names none is judged by each machine's attempts on a revision, is never cut, and has no job in its outages or summary.
10. A test that's listed as known flaky is never advised to leave quarantine.
11. That list changes no verdict, evidence, outage or rerun, and no advice for a test that isn't on it.
12. A failing round never counts if any of its failures came while its machine was down after a confirmed outage.
13. No round is left suspected when the runs that it's compared with would confirm it.

## Other rules
- Names of tests, revisions, machines and jobs are compared exactly, with no trimming or case folding.
- A test's revisions are in the order of its first counted result on each. Branches aren't told apart, so a streak can run across them.
- A flake on an earlier revision doesn't excuse today's failure. The test is undecided until it passes on this revision or fails too often for chance.
- A test with no history is assumed to fail 5% of the time, and that guess weighs as much as five runs.
- Failures on neighbouring revisions add to a streak, but one revision in five is assumed to fix a broken test. So a flaky test has to be shown broken again on each revision.
- A job is all the results with one job name, machine and revision, in the history's order, whatever comes between them. An empty name means no job.
- A machine is judged by rounds: a job's first attempts at each test, its second attempts, and so on. A machine's results with no job on one revision form rounds among themselves. Rounds are in the order of their first results.
- A job is cut just after its last pass if its first round, taken whole, mostly worked, and it then failed at least `cut_tests` different tests (10 by default), or `outage_tests` if that's more. Retries count among them. The two parts are judged as separate jobs, so attempts are counted afresh. Results with no job are never cut.
- Suspecting, confirming, clearing, contradicting, going down and recovering go by machine and not by job, so a machine's failing jobs never clear each other.
- An outage holds only its own round's results. It gives its job, which is empty if there's none, and whether it came after a cut. Its summary line names the job, and says "went bad partway" if it came after a cut.
- A suspected outage's line says "R of C failed elsewhere too, but too few in runs that mostly worked" once three of its failed tests were compared, or all if it has fewer. Until then it says that too few have run elsewhere.
- A machine that failed nearly everything, where no other has tried those tests, is only suspected. Its run is discounted, and reruns are requested.
- A round that failed nearly everything can be confirmed or cleared once three of its failed tests, or all of them if it has fewer, have run elsewhere on that revision. It's confirmed unless nearly all of those failed there too. Rounds that mostly worked are asked first, and then failing rounds on other machines. A round that's confirmed or not recovered never clears another.
- Once a round is confirmed, those still suspected are judged without it, until no more are confirmed. Only then do failing rounds clear any. If a cleared machine's small rounds then confirm another, the clearing is done again without that one. A confirmation is never withdrawn, and its `elsewhere` is the comparison that it was made on.
- A round that failed nearly everything is contradicted if any test that it failed has a pass on that revision in a round that mostly worked, even if that test failed in such a round too. Only rounds that mostly worked can clear it, though failing rounds can help to confirm it. A contradiction doesn't carry over to the machine's other rounds, or its other jobs.
- While a contradicted round is suspected, another round is only cleared if it would be both with that round's results and without them. They can still help to confirm another, and they're in its `elsewhere`.
- A test that was already failing would fail anywhere, so it can't clear a machine alone. A round stays suspected until nearly all of its failures, or three of its new ones (all, if it has fewer), have failed elsewhere. That's enough to clear it, and then all of its failures count. A failure is new unless the test also failed the last time that it ran in a round that mostly worked.
- A machine goes down when an outage of at least `outage_tests` tests begins, and again at each failure in it. It's down until it begins a round of that size that counts. Until then its small failing rounds are discounted too, and so are its large ones if the outage was confirmed. A small round that mostly worked is believed, failures and all.
- A failing round is discounted whole as not recovered if that rule applies at its first result, or at any one of its failures. If it's large, it takes its machine down from then on, as a confirmed outage does. Before then it keeps its machine under suspicion unless other runs cleared it, and it never brings its machine back.
- A rerun names no machine. When every machine is to be avoided, the caller swaps the shards.
- A pass in an outage makes no test flaky or passing, and changes no count, streak, chance or quarantine advice. It only keeps its test from being called broken on that revision, so an undecided test can be over 99% "likely broken". The explanation mentions it unless the test has a pass that counts there.
- A flip is forgotten once `passes_to_leave` passes in a row have followed its last failure, so that the test isn't sent straight back to quarantine.
- A quarantined test gets verdicts and reruns like any other, and stays in quarantine if it has only failed on this revision, whether it's broken or undecided. That goes by the results that count. A quarantined name with no results gets no finding.
- A listed test that isn't in quarantine is advised to enter with no flips, even if it wasn't run on the revision, unless rule 5 holds it back. Waiting doesn't count a failure in a suspected outage against it. A failure in a confirmed or not-recovered outage doesn't hold it back.
- A listed test's quarantine line says "listed as known flaky", even if it would have entered anyway. One that stays in or out has no such line.
- Passes that a test had while it was listed count toward leaving once it's off the list.
- Repeating a name in the list makes no difference, and a listed name with no results gets no finding.
