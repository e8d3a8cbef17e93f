import flaky { Policy, triage }
import ./helpers { all_fail, blames, finding_of, named, report_of, results_on, timeline }
import ./worlds { crowded_worlds, worlds }

test "a summary has a line for each thing that needs attention" {
  history = timeline("pay", "P ".repeat(50) + "F F F")
    + timeline("sync", "FP FP")
    + timeline("new", "F")
    + timeline("old", "P".repeat(50))
  expect triage(history, "head", 1, ["old"]).summary() == """
    broken      pay   passed 0, failed 1; 3 failures in a row; 99.9% likely broken; background rate 0.5%
    undecided   new   passed 0, failed 1; 51.3% likely broken; background rate 5.0%
    flaky       sync  passed 1, failed 1; background rate 25.0%; flaky on 2 revisions
    rerun       new   up to 1 time
    quarantine  sync  lately flaky on 2 revisions
    release     old   50 passes in a row

    """
}

test "a summary says why a machine's runs were discounted" {
  suspected = triage(results_on("m", "r0", "FFFFF") + results_on("m", "head", "FFFFF"), "head", 0)
  expect suspected.summary().count("outage ") == 1
  expect suspected.summary().contains("failed 5 of 5; too few have run elsewhere")
  expect finding_of(suspected, "t0").explanation()
    == "passed 0, failed 0; 1 discounted; background rate 5.0%"

  history = results_on("m", "head", "FFFFF")
    + results_on("n", "head", "PPPPP")
    + results_on("m", "head", "F")
  expect triage(history, "head", 0).summary() == """
    outage  m  failed 5 of 5; 5 of 5 passed elsewhere
    outage  m  failed 1 of 1; it hasn't recovered from an earlier outage
    avoid   m  not seen to work since its outage

    """
}

// Takes the jobs that follow the solid past, and returns what the outages' lines say.
fn reasons(jobs: [Text], policy: Policy = Policy {}) -> List<Text> {
  summary = report_of(jobs, policy: policy).summary()
  summary.lines().filter(line => line.starts_with("outage")).map(line => {
    copy line[(line.find_bytes("failed") else panic("an outage's line gives its failures"))..]
  })
}

const too_few_worked = "failed elsewhere too, but too few in runs that mostly worked"

test "a suspected outage's line says if its tests did run elsewhere" {
  expect reasons(["a x {all_fail}", "b x {all_fail}", "g x P"])
    == List.filled(2, "failed 100 of 100; 100 of 100 {too_few_worked}")
  expect reasons(["a/j x {all_fail}", "b x {"F".repeat(19)}", "g x {"-".repeat(50)}P"])[0]
    == "failed 100 of 100 in job j; 19 of 20 {too_few_worked}"
}

test "that takes three of its failed tests, or all if it has fewer" {
  new_test = "-".repeat(98) + "P"
  expect reasons(["a x {all_fail}", "g x FF{new_test}"])
    == ["failed 100 of 100; too few have run elsewhere to rule out the revision"]
  expect reasons(["g w FFFPP", "a x {all_fail}", "h x FFF"])
    == ["failed 100 of 100; 3 of 3 {too_few_worked}"]
  expect reasons(["a x FF", "b x FF", "g x P"], Policy { outage_tests: 2 })
    == List.filled(2, "failed 2 of 2; 2 of 2 {too_few_worked}")
}

test "it's the round's failures, and not its size, that say how many are enough" {
  lines: List<Text> = ["a x FFP", "b x FFP", "g x P"]
  policy = Policy { outage_percent: 60, outage_tests: 3 }
  expect blames(report_of(lines, policy: policy)) == ["a suspected", "b suspected"]
  expect reasons(lines, policy) == List.filled(2, "failed 2 of 3; 2 of 2 {too_few_worked}")
}

test "each outage's line gives the reason that its counts bear out" (seed: Int) {
  for world in worlds(seed, 10) + crowded_worlds(seed, 10) {
    report = world.report()
    summary = report.summary()
    lines = summary.lines().filter(line => line.starts_with("outage"))
    outages = report.outages.filter(outage => outage.revision == world.revision)
    expect lines.size == outages.size
    for i, outage in outages {
      flaky.Comparison { compared, reproduced } = outage.elsewhere
      reason = match outage.blame {
        :confirmed => "{compared - reproduced} of {compared} passed elsewhere"
        :not_recovered => "it hasn't recovered from an earlier outage"
        :suspected if compared >= 3 or compared == outage.failures =>
          "{reproduced} of {compared} {too_few_worked}"
        :suspected => "too few have run elsewhere to rule out the revision"
      }

      expect lines[i].ends_with("; {reason}")
    }
  }
}

test "an estimate is never shown as certain" {
  report = triage(timeline("a", "P".repeat(1_000) + " FFF"), "head", 0)
  expect finding_of(report, "a").explanation()
    == "passed 0, failed 3; >99.9% likely broken; background rate <0.1%"
}

test "a green build has nothing to say" {
  expect triage(timeline("a", "F P"), "head", 9).summary() == "nothing needs attention\n"
}

test "a name can't forge a line of the summary" {
  expect triage(timeline("a\nbroken b", "FP"), "head", 0).summary().count("\n") == 1
}

test "a summary tells an outage's failures from its size, and from those that were reproduced" {
  history = results_on("m", "head", "FFFFFFFFFP") + results_on("n", "head", "FPPP")
  expect triage(history, "head", 0).summary().contains("failed 9 of 10; 3 of 4 passed elsewhere")
}

test "a summary leaves out tests that didn't run, and flips that have been forgotten" {
  history = timeline("a", "FP PPP PF FP") + timeline("gone", "F -")
  summary = triage(history, "head", 0, policy: Policy { passes_to_leave: 4 }).summary()
  expect summary.contains("lately flaky on 2 revisions") and not summary.contains("gone")
}

test "an outage's line names its job" {
  history = named("unit", results_on("m", "head", "FFFFF")) + results_on("n", "head", "PPPPP")
  expect triage(history, "head", 0).summary() == """
    outage  m  failed 5 of 5 in job unit; 5 of 5 passed elsewhere
    avoid   m  not seen to work since its outage

    """
}

test "a job's name can't forge a line of the summary" {
  control: Str = each("\n", "\r", "\u{1b}")
  history =
    named("j{control}broken b", results_on("m", "head", "FFFFF")) + results_on("n", "head", "PPPPP")
  summary = triage(history, "head", 0).summary()
  expect summary.count("\n") == 2 and summary.contains("in job j\u{fffd}broken b;")
}
