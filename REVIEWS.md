# Reviews
Each review describes the commit that it names. The three bugs below have since been fixed, and so have gap 5 and the suspected outage in gap 6.

## 2027-01-07, of bde1829
One bug was found. I called the package from a separate program, and tried: README.md's example and thresholds; the list of known flaky tests; rounds at the edges of confirming, clearing, contradicting, cutting and recovering; each limit that README.md gives; empty, Unicode and control-character names; extreme policies and budgets; and up to a million results, with many ties, machines, revisions or retries. Nothing panicked, and no rerun plan went over its budget.

Each history below begins with t0 to t99 passing once on machine g on each of 50 revisions. The rest is on revision x unless it says otherwise, with no job unless one is named. x is triaged, with the default policy and a budget of 20.

### Bug: a confirmed bad machine's failures get 96 tests called broken
**Input,** in this order:
1. a fails t0 to t9.
2. b fails t0, t1 and t10 to t12.
3. c runs t0 to t99. It passes t0, t1, t10 and t11, and fails the other 96.
4. c fails those 96 again.

**The right answer** is the one that the program gives without step 2: a is confirmed, both of c's rounds are suspected, c is to be avoided, and all 100 tests are undecided, with reruns. Step 2 should only add b's own outage, which is confirmed, since "runs attributed to a bad machine never count against a test" (SPEC.md). Apart from b's, only 8 of a's 10 failures were reproduced, and NOTES.md says that such a round is "confirmed unless nearly all of those failed there too", and then "never clears another".

**What it did.** It confirmed b, but only suspected a. c has no outage and isn't to be avoided, 96 tests are broken, and no reruns are requested. The report also disagrees with itself: a's `elsewhere` has 10 compared and 8 reproduced, while its summary line says "too few have run elsewhere".

It takes three failing machines on one revision, so it should be rare. The comparison in tests/plain_machines.tests hasn't caught it.

### Gaps for the owner to decide
Each of these follows a rule in NOTES.md or README.md, and each was seen.

README.md's Limits don't give these:
1. **A machine can recover without passing a test.** a fails t0 to t99 on revision w, and is suspected. On x, g fails t0 to t4 once and passes the rest, and a fails those five. They're called broken with no reruns, and a is no longer to be avoided, though it has failed all 105 of its runs. With four tests, they're undecided and a is avoided.
2. **Three flakes can clear a bad machine.** a fails t0 to t99 twice. g fails t0 to t2, passes a new test, and then passes t0 to t2. There's no outage, and 97 tests are broken, though every test that was retried elsewhere passed. The Limits only give this for tests that are really broken.
3. **A run that failed 89% "mostly worked".** a fails t0 to t88, passes the rest, and fails the 89 again. g passes t0 to t2. There's no outage, and 86 tests are broken.
4. **A rerun can go where it will settle little.** a fails t0 to t8 and passes t9. g passes t0 to t8, and fails t9 and t99. With a budget of 1, the rerun goes to t9, where only a pass (about 8%) settles it, and not to t99, where either outcome does. README.md calls the plan the best there is.
5. **A contradicted outage's line can mislead.** a and b each fail t0 to t99, and g passes t0. Both lines say "too few have run elsewhere", though all 100 have.

README.md or NOTES.md already gives these:

6. **A listed test can be quarantined while it may be broken.** It's advised to enter if its only failure on x is in a suspected outage (g fails t0 to t99), or if it was broken on the revision before and wasn't run on x. But one with a failure that counts and no pass stays out, though the ticket says "straight away". See the open questions in NOTES.md.
7. **A later pass undoes a cut.** Job j on a passes t0 to t39 and fails the rest. If the machine is mended and the 60 pass under the same job name, they're flaky, and a second such revision quarantines them all. If it passes just t99 and retries the other 59 in vain, they're broken.
8. **A bad machine is missed, and healthy tests are called broken,** when it dies partway with no job name (60 tests), dies in a job's last nine tests (9), runs only jobs of four tests (12), or is down but passes one test in each small run (3). The same happens when two bad machines fail the same tests (50), or the same retry (49), and when three new failures are reproduced (100).
9. **A real breakage stays undecided** on a lone machine that it makes fail everything, at the end of a job that it gets cut, in a contradicted round, or after one pass in an outage.
10. **One shape takes quadratic time.** Each revision fails all 500 tests, and is settled by three reruns on the machine that ran the one before. 200 such revisions took 1.4 s, and 800 (402,400 results) took 38 s.

## 2027-01-07, a second review, of c473432
Two more bugs were found. The code is the same as in the review above, whose bug and gaps stand. I called the package from a separate program, and tried what that review doesn't mention:
- Background rates and streaks, with branches, older revisions and repeated results.
- Rounds that span a machine's going down or recovering, and a machine as its own witness.
- README.md's rerun loop on 1,200 tests with known flake rates from 0 to 80%, over 200 revisions. With budget to spare, every breakage after the first 50 revisions was called broken. At worst 2.4% of the broken verdicts for one flake rate were wrong.
- 6,000 random histories, each renamed, mixed with an unrelated project's, and given six budgets. No verdict, advice or outage changed, and no plan went over its budget.
- Time and memory with 100,000 machines down, 500,000 undecided tests, and budgets up to a billion. No call of `triage` took over 4 s.

The histories begin as above, and use the same defaults.

### Bug: one result from before an outage lets a confirmed bad machine's later failures count
**Input,** in this order:
1. a fails t99 on x.
2. a fails t0 to t99 on revision w, and then g passes them all on w.
3. b fails t0 to t99 on x.
4. a fails t0 to t98 on x.

**The right answer** is the one that the program gives without step 1, or with step 1 moved to just before step 4: a's failures in step 4 are `:not_recovered`, b is suspected, both are to be avoided, and all 100 tests are undecided, with reruns. a is confirmed bad from step 2 on, and never passes anything. NOTES.md says that while a machine is down, its failing rounds are discounted, large ones too "if the outage was confirmed", and that such a round "never clears another".

**What it did.** All 100 tests are broken, and no reruns are requested. x has no outage, and b isn't to be avoided. The same report says to avoid a, whose failures it has just counted. It's the same if a's results on x name a job.

It doesn't take a second bad machine. On x, g fails t0 to t5 and passes the rest, and a fails t5. Then comes step 2, and then a fails t0 to t4 on x. Those five are called broken. Without a's run of t5, they're undecided and get reruns.

It also goes wrong the other way. After step 2 and that run of g's on x, a fails t5 on x, passes t0 to t99 on revision y, and fails t0 to t4 on x. The summary says that a "hasn't recovered" and was "not seen to work since its outage", and the five stay undecided. Without a's run of t5, they're broken and a isn't avoided.

NOTES.md puts rounds "in the order of their first results", so this may be meant. But no limit in README.md covers it, and it only takes a machine that works on two revisions by turns.

### Bug: one flake puts past breakages into a test's background rate
**Input.** Every result is on g, and t1 to t99 pass once on each revision.
1. Ten times over, t0 fails twice on a new revision, and passes on the next. That's what README.md's rerun loop records for a solid test that's broken and then fixed, and `triage` calls t0 broken each time.
2. On w, t0 fails and then passes.
3. On x, t0 fails three times.

**The right answer** is a background of 61 passes and 1 failure, a rate of 1.9%, and that t0 is broken. README.md says that the rate "leaves out past breakages". That's the program's answer if step 1's failures are deleted. If t0 only passes on w, it leaves all twenty out, and gives 0.4%.

**What it did.** The background has 21 failures, and the rate is 24.4% for a test that flaked once. t0 is undecided, "76.5% likely broken", and takes three more reruns. If the first of the ten revisions is triaged again, t0 is now undecided there too. With five past breakages the rate is 15.6%, and with one it's 5.4%. In the simulation above, one test that flaked 1% of the time was rated at 11%.

### Gaps for the owner to decide
Each was seen, and none is ruled out by NOTES.md or README.md. The numbers go on from the review above.

11. **A bad machine can clear itself with one pass.** a fails t0 to t94 and passes the rest, twice over. Then it fails t0 to t2 and passes t99 again. There's no outage, a isn't avoided, and 95 tests are broken, though no other machine ran anything on x. Without that last pass, all 100 are undecided. README.md's Limits only say that a small run's own failures count.
12. **A job that starts badly is never cut.** Job k on a fails t0 to t99, retries them, passes t0 to t39, and fails the other 60 twice more. Its first round is a confirmed outage, but the 60 are broken, and a isn't avoided.
13. **Failing four tests of five is a recovery.** a is confirmed on w. On x, g fails t0 to t3 and passes the rest, and a fails those four and passes t4. They're broken, and a is no longer avoided.
14. **A result that's delivered twice counts twice.** Job j fails t0 once and passes the rest. If its results are added again, t0 is broken with no rerun. It looks just like a retry, and README.md doesn't warn callers to remove repeats.
15. **Another branch's breakage makes one failure enough.** t0 fails twice on a branch's revision, and then once on x. It's "99.9% likely broken", with no rerun. NOTES.md says that branches aren't told apart, but README.md doesn't.
16. **Triaging an older revision can quarantine a test that's broken now.** t0 flakes on w and x, and then fails six times on y. For x, it's advised to enter. That can happen when builds finish out of order.
17. **An undecided test can be released.** t0 is in quarantine, and g fails t0 to t99. t0 is advised to leave, though its only result on x is a failure in an outage that's only suspected.
18. **Two more ways for a real breakage to stay undecided,** which README.md's Limits don't give:
    - a is confirmed on w, and x fails everything on both a and g. Both are to be avoided, and both have failed every test, so README.md's advice leaves nowhere to rerun.
    - a is suspected on w, and then passes 2,000 jobs of one test each. It's still down, so six failures of t0 in such jobs on x are all discounted.
19. **A machine that's never used again is avoided for good.** After outages on 30 throwaway runners, a green build's summary has 30 "avoid" lines.
20. **Two costs can surprise a caller.** Calling `report.finding(name)` for every test took 1.4 s for 25,000 tests, and 28 s for 100,000, where `triage` took 0.04 s. One test name of 20 KB among 20,000 undecided tests makes a summary of 400 MB.
21. **README.md doesn't give the policy's ranges.** A `confidence` of 0.9999 that's read at run time panics in the caller. The most is 0.999.
