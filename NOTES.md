# Notes

## Open questions about the spec
- **May a result carry a job id?** The spec gives it none, so two jobs on one machine and revision can share a round, and a good one can hide a bad one. Ten failures that were a confirmed outage count again once the mended machine passes two other tests there, and all ten tests are called flaky. So are the tests of a suite of eight that fails whole after one earlier retry, or those that a machine fails after going bad halfway. A job id would mend all but the last. Blaming any long run of failures would mend most of them, but a broken module would then need a second machine to be called broken.
- **Are three reruns enough to clear a machine?** We say yes, if they're new failures. But if a bad machine ran 100 tests, and the three that are rerun happen to be newly broken, all its failures count, and two attempts get all 100 called broken. The alternative is to count only the failures that were reproduced, and then a revision that breaks everything needs every test rerun.
- **Where do reruns go when every machine is to be avoided?** That happens when a revision breaks everything and each machine ran one shard. The report doesn't say, and README.md tells the caller to swap the shards. The alternative is to name the machines to avoid for each rerun.
- **Should a machine that's down be believed when it passes a little?** We say yes: if it retries three tests and passes one, the two failures count. The alternative is to discount all its small rounds, and so their passes too.
- **Does a test that flaked on an earlier revision excuse today's failure?** We say no. It may be really broken now, so it's undecided until it passes on this revision or fails too often for chance.
- **What if one machine failed nearly everything, and no other machine has tried those tests?** The machine or the revision may be at fault. We discount the run, call the machine only suspected, and ask for reruns elsewhere.

## Rules that must always hold
1. A test is called flaky only after it both passed and failed on the same revision.
2. Runs attributed to a bad machine never count against a test.
3. The requested reruns never exceed the budget.
4. A case that isn't settled is labeled undecided. No failure is dropped, and a test that passed on a revision, on any machine, is never called broken there.
5. Quarantine never hides a real breakage: a test that has only failed on this revision is never sent there.
6. A failing round that a working machine has contradicted is never cleared by another failing round.

## Other rules
- Names of tests, revisions and machines are compared exactly, with no trimming or case folding.
- A test's revisions are in the order of its first counted result on each. Branches aren't told apart, so a streak can run across them.
- A test with no history is assumed to fail 5% of the time, and that guess weighs as much as five runs.
- Failures on neighbouring revisions add to a streak, but one revision in five is assumed to fix a broken test. So a flaky test has to be shown broken again on each revision.
- Results carry no job id, so a machine is judged by rounds: its first attempts at each test on a revision, its second attempts, and so on. Rounds are in the order of their first results.
- A round that failed nearly everything can be confirmed or cleared once three of its failed tests, or all of them if it has fewer, have run elsewhere on that revision. It's confirmed unless nearly all of those failed there too. Rounds that mostly worked are asked first, and then failing rounds on other machines. A round that's confirmed or not recovered never clears another.
- A round that failed nearly everything is contradicted if any test that it failed has a pass on that revision in a round that mostly worked, even if that test failed in such a round too. Only rounds that mostly worked can clear it, though failing rounds can help to confirm it.
- While a contradicted round is suspected, another round is only cleared if it would be both with that round's results and without them. They can still help to confirm another, and they're in its `elsewhere`.
- A test that was already failing would fail anywhere, so it can't clear a machine alone. A round stays suspected until nearly all of its failures, or three of its new ones (all, if it has fewer), have failed elsewhere. A failure is new unless the test also failed the last time that it ran in a round that mostly worked.
- A machine goes down when an outage of at least `outage_tests` tests begins, and again at each failure in it. It's down until it begins a round of that size that counts. Until then its small failing rounds are discounted too, and so are its large ones if the outage was confirmed.
- A pass in an outage makes no test flaky or passing, and changes no count, streak, chance or quarantine advice. It only keeps its test from being called broken on that revision, so an undecided test can be over 99% "likely broken". The explanation mentions it unless the test has a pass that counts there.
- A flip is forgotten once `passes_to_leave` passes in a row have followed its last failure, so that the test isn't sent straight back to quarantine.
- A quarantined test gets verdicts and reruns like any other, and stays in quarantine if it has only failed on this revision, whether it's broken or undecided. A quarantined name with no results gets no finding.
