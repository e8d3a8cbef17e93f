# Reviews

## 2027-01-07, of bde1829
One bug was found. I called the package from a separate program, and tried: README.md's example and thresholds; the list of known flaky tests; rounds at the edges of confirming, clearing, contradicting, cutting and recovering; each limit that README.md gives; empty, Unicode and control-character names; extreme policies and budgets; and up to a million results, with many ties, machines, revisions or retries. Nothing panicked, and no rerun plan went over its budget.

Each history below begins with t0 to t99 passing once on machine g on each of 50 revisions. The rest is on revision x unless it says otherwise, with no job unless one is named. x is triaged, with the default policy and a budget of 20.

### Bug: a confirmed bad machine's failures get 96 tests called broken
**Input,** in this order:
1. a fails t0 to t9.
2. b fails t0, t1 and t10 to t12.
3. c runs t0 to t99. It passes t0, t1, t10 and t11, and fails the other 96.
4. c fails those 96 again.

**The right answer** is the one that the program gives without step 2: a is confirmed, both of c's rounds are suspected, c is to be avoided, and all 100 tests are undecided, with reruns. Step 2 should only add b's own outage, which is confirmed, since "runs attributed to a bad machine never count against a test" (SPEC.md). Apart from b's, only 8 of a's 10 failures were reproduced, and NOTES.md says that such a round is "confirmed unless nearly all of those failed there too", and then "never clears another".

**What it did.** It confirmed b, but only suspected a. c has no outage and isn't to be avoided, 96 tests are broken, and no reruns are requested. The report also disagrees with itself: a's `elsewhere` has 10 compared and 8 reproduced, while its summary line says "too few have run elsewhere".

It takes three failing machines on one revision, so it should be rare. The comparison in tests/plain_machines.tests hasn't caught it.

### Gaps for the owner to decide
Each of these follows a rule in NOTES.md or README.md, and each was seen.

README.md's Limits don't give these:
1. **A machine can recover without passing a test.** a fails t0 to t99 on revision w, and is suspected. On x, g fails t0 to t4 once and passes the rest, and a fails those five. They're called broken with no reruns, and a is no longer to be avoided, though it has failed all 105 of its runs. With four tests, they're undecided and a is avoided.
2. **Three flakes can clear a bad machine.** a fails t0 to t99 twice. g fails t0 to t2, passes a new test, and then passes t0 to t2. There's no outage, and 97 tests are broken, though every test that was retried elsewhere passed. The Limits only give this for tests that are really broken.
3. **A run that failed 89% "mostly worked".** a fails t0 to t88, passes the rest, and fails the 89 again. g passes t0 to t2. There's no outage, and 86 tests are broken.
4. **A rerun can go where it will settle little.** a fails t0 to t8 and passes t9. g passes t0 to t8, and fails t9 and t99. With a budget of 1, the rerun goes to t9, where only a pass (about 8%) settles it, and not to t99, where either outcome does. README.md calls the plan the best there is.
5. **A contradicted outage's line can mislead.** a and b each fail t0 to t99, and g passes t0. Both lines say "too few have run elsewhere", though all 100 have.

README.md or NOTES.md already gives these:

6. **A listed test can be quarantined while it may be broken.** It's advised to enter if its only failure on x is in a suspected outage (g fails t0 to t99), or if it was broken on the revision before and wasn't run on x. But one with a failure that counts and no pass stays out, though the ticket says "straight away". See the open questions in NOTES.md.
7. **A later pass undoes a cut.** Job j on a passes t0 to t39 and fails the rest. If the machine is mended and the 60 pass under the same job name, they're flaky, and a second such revision quarantines them all. If it passes just t99 and retries the other 59 in vain, they're broken.
8. **A bad machine is missed, and healthy tests are called broken,** when it dies partway with no job name (60 tests), dies in a job's last nine tests (9), runs only jobs of four tests (12), or is down but passes one test in each small run (3). The same happens when two bad machines fail the same tests (50), or the same retry (49), and when three new failures are reproduced (100).
9. **A real breakage stays undecided** on a lone machine that it makes fail everything, at the end of a job that it gets cut, in a contradicted round, or after one pass in an outage.
10. **One shape takes quadratic time.** Each revision fails all 500 tests, and is settled by three reruns on the machine that ran the one before. 200 such revisions took 1.4 s, and 800 (402,400 results) took 38 s.
