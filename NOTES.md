# Notes

## Open questions about the spec
- **Should a contradiction carry over to the machine's retries?** We say no, since the rule is about one round. So if machines a and b each fail t0 to t49, a good one passes t0, and both then fail a retry of t1 to t49, the retries clear each other and 49 tests are called broken. The alternative is to treat every failing round of that machine on that revision as contradicted.

## Rules that must always hold
1. A test is called flaky only after it both passed and failed on the same revision.
2. Runs attributed to a bad machine never count against a test.
3. The requested reruns never exceed the budget.
4. A case that isn't settled is labeled undecided. No failure is dropped, and a test that passed on a revision, on any machine, is never called broken there.
5. Quarantine never hides a real breakage: a test that has only failed on this revision is never sent there.
6. A failing round that a working machine has contradicted is never cleared by another failing round.

## Other rules
- Names of tests, revisions and machines are compared exactly, with no trimming or case folding.
- A test's revisions are in the order of its first counted result on each. Branches aren't told apart, so a streak can run across them.
- A flake on an earlier revision doesn't excuse today's failure. The test is undecided until it passes on this revision or fails too often for chance.
- A test with no history is assumed to fail 5% of the time, and that guess weighs as much as five runs.
- Failures on neighbouring revisions add to a streak, but one revision in five is assumed to fix a broken test. So a flaky test has to be shown broken again on each revision.
- Results carry no job id, so a machine is judged by rounds: its first attempts at each test on a revision, its second attempts, and so on. Rounds are in the order of their first results.
- A machine that failed nearly everything, where no other has tried those tests, is only suspected. Its run is discounted, and reruns are requested.
- A round that failed nearly everything can be confirmed or cleared once three of its failed tests, or all of them if it has fewer, have run elsewhere on that revision. It's confirmed unless nearly all of those failed there too. Rounds that mostly worked are asked first, and then failing rounds on other machines. A round that's confirmed or not recovered never clears another.
- A round that failed nearly everything is contradicted if any test that it failed has a pass on that revision in a round that mostly worked, even if that test failed in such a round too. Only rounds that mostly worked can clear it, though failing rounds can help to confirm it.
- While a contradicted round is suspected, another round is only cleared if it would be both with that round's results and without them. They can still help to confirm another, and they're in its `elsewhere`.
- A test that was already failing would fail anywhere, so it can't clear a machine alone. A round stays suspected until nearly all of its failures, or three of its new ones (all, if it has fewer), have failed elsewhere. That's enough to clear it, and then all of its failures count. A failure is new unless the test also failed the last time that it ran in a round that mostly worked.
- A machine goes down when an outage of at least `outage_tests` tests begins, and again at each failure in it. It's down until it begins a round of that size that counts. Until then its small failing rounds are discounted too, and so are its large ones if the outage was confirmed. A small round that mostly worked is believed, failures and all.
- A rerun names no machine. When every machine is to be avoided, the caller swaps the shards.
- A pass in an outage makes no test flaky or passing, and changes no count, streak, chance or quarantine advice. It only keeps its test from being called broken on that revision, so an undecided test can be over 99% "likely broken". The explanation mentions it unless the test has a pass that counts there.
- A flip is forgotten once `passes_to_leave` passes in a row have followed its last failure, so that the test isn't sent straight back to quarantine.
- A quarantined test gets verdicts and reruns like any other, and stays in quarantine if it has only failed on this revision, whether it's broken or undecided. A quarantined name with no results gets no finding.
