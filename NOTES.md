# Notes

## Open questions about the spec
None.

## Rules that must always hold
1. A test is called flaky only after it both passed and failed on the same revision.
2. Results attributed to a bad machine never count against a test.
3. The requested reruns never exceed the budget.
4. A case that isn't settled is labeled undecided. No failure is dropped, and a test that passed on a revision, on any machine, is never called broken there.
5. Quarantine never hides a real breakage: a test is never sent there, even if it's listed as known flaky, while it has no pass that counts on this revision, and a failure there that counts or is in a suspected outage.
6. A failing round that a working machine has contradicted is never cleared by another failing round.
7. The first round after a cut is an outage, unless its failures were reproduced in a round that mostly worked or on another machine.
8. A cut never costs a job its good part: every first attempt before the cut counts, pass or fail.
9. Naming jobs is optional: a history that names none is judged by each machine's attempts on a revision, is never cut, and has no job in its outages or summary.
10. A test that's listed as known flaky is never advised to leave quarantine.
11. That list changes no verdict, evidence, outage or rerun, and no advice for a test that isn't on it.
12. A failing round never counts if any of its failures came while its machine was down after a confirmed outage.
13. No round is left suspected when the rounds that it's compared with would confirm it.

## Other rules
README.md defines the words that these use.

14. Names of tests, revisions, machines and jobs are compared exactly, with no trimming or case folding. Repeating a name in the list of known flaky tests makes no difference, and a quarantined name with no results gets no finding.
15. A test's revisions are in the order of its first counted result on each. Rounds are in the order of their first results.
16. A test with no history is assumed to fail 5% of the time, and that guess weighs as much as five results. One revision in five is assumed to fix a broken test, so a flaky test has to be shown broken again on each revision, however long its streak.
17. Retries count among the different tests that it takes to cut a job, and attempts are counted afresh after the cut.
18. An outage holds only its own round's results. But suspecting, confirming, clearing, contradicting, going down and recovering go by machine and not by job, so a machine's failing jobs never clear each other.
19. A large failing round can be ruled on once three of its failed tests, or all if it has fewer, have run elsewhere on that revision. It's confirmed unless nearly all of those failed there too. If they did, it's cleared, with all of its failures, once nearly all of them or three of its new ones (all, if it has fewer) have failed elsewhere. Until then it stays suspected.
20. Rounds that mostly worked are asked first, and then failing rounds on other machines, but never one that's confirmed or not recovered. Failing rounds confirm until no more are confirmed, and only then clear any. If a cleared machine's small rounds then confirm another, the clearing is done again without that one. A confirmation is never withdrawn, and its `elsewhere` is the comparison that it was made on.
21. A pass contradicts a round even if that test also failed in a round that mostly worked. Failing rounds can help to confirm a contradicted round, and it can help to confirm them, and is in their `elsewhere`. While it's suspected, another round is only cleared if it would be both with its results and without them.
22. A machine goes down when a large outage begins, and again at each failure in it. It's down until it begins a large round that counts. A large round that's not recovered takes its machine down, as a confirmed outage does, from the first result or failure at which it's found to be so. Before then it keeps its machine under suspicion unless other rounds cleared it, and it never brings its machine back.
23. A flip is forgotten once `passes_to_leave` passes in a row have followed its last failure, so that the test isn't sent straight back to quarantine. A quarantined test gets verdicts and reruns like any other.
24. A pass in an outage doesn't change a test's chance, so an undecided test can be over 99% "likely broken". The explanation mentions that pass unless the test has one that counts there.
25. A suspected outage's line says "R of C failed elsewhere too, but too few in runs that mostly worked" once enough of its failed tests were compared for rule 19. Until then it says that too few have run elsewhere.
26. A listed test's quarantine line says "listed as known flaky", even if it would have entered anyway. One that stays in or out has no such line.
