// Puts a report into words.
import unicode
import ./flaky { Finding, Outage, Report }
import ./rulings { is_enough_to_judge }

pub fn explain_finding(finding: Finding) -> Text {
  evidence = finding.evidence
  tally = evidence.on_revision
  var parts: List<Text> = ["passed {tally.passes}, failed {tally.failures}"]
  if finding.discounted > 0 { parts.push("{finding.discounted} discounted") }
  if tally.passes == 0 and finding.has_discounted_pass {
    parts.push("passed on a machine whose results were discounted")
  }

  if tally.passes == 0 and tally.failures > 0 {
    if evidence.streak.nearby > 0 { parts.push("{evidence.streak.total()} failures in a row") }
    parts.push("{percent(evidence.chance_broken)} likely broken")
  }

  parts.push("background rate {percent(evidence.failure_rate())}")
  flips = evidence.flaky_revisions.size
  if flips > 0 {
    parts.push("flaky on {flips.with_noun("revision", "revisions")}")
  }

  parts.join("; ")
}

// An estimate is never certain, so it isn't rounded to 0% or 100%.
fn percent(chance: F64) -> Text {
  if chance < 0.001 { return "<0.1%" }
  if chance > 0.999 { ">99.9%" } else { "{(chance * 100.0).to_fixed(1)}%" }
}

fn explain_outage(outage: Outage) -> Text {
  elsewhere = outage.elsewhere
  reason = match outage.blame {
    :confirmed =>
      "{elsewhere.compared - elsewhere.reproduced} of {elsewhere.compared} passed elsewhere"
    :suspected if is_enough_to_judge(elsewhere, outage.failures) =>
      "{elsewhere.reproduced} of {elsewhere.compared} failed elsewhere too, "
        + "but too few in runs that mostly worked"
    :suspected => "too few have run elsewhere to rule out the revision"
    :not_recovered => "it hasn't recovered from an earlier outage"
  }

  in_job = if outage.job.is_empty() { "" } else { " in job {outage.job}" }
  partway = if outage.is_after_cut { "went bad partway; " } else { "" }
  "{partway}failed {outage.failures} of {outage.positions.size}{in_job}; {reason}"
}

// Names come from outside, and the table keeps one from breaking its line or driving a terminal.
pub fn summarize(report: Report) -> Text {
  var rows = List<List<Text>>()
  for finding in report.findings {
    if finding.verdict is :passing | :not_run { continue }
    rows.push([finding.verdict.name, finding.test, explain_finding(finding)])
  }

  for outage in report.outages {
    if outage.revision == report.revision {
      rows.push(["outage", outage.machine, explain_outage(outage)])
    }
  }

  for rerun in report.reruns {
    rows.push(["rerun", rerun.test, "up to {rerun.times.with_noun("time", "times")}"])
  }

  for machine in report.machines_to_avoid {
    rows.push(["avoid", machine, "not seen to work since its outage"])
  }

  for finding in report.findings {
    conduct = finding.conduct
    match finding.advice {
      :enter if finding.is_known_flaky =>
        rows.push(["quarantine", finding.test, "listed as known flaky"])
      :enter => rows.push([
        "quarantine",
        finding.test,
        "lately flaky on {conduct.flips.with_noun("revision", "revisions")}",
      ])
      :leave => rows.push([
        "release",
        finding.test,
        "{conduct.clean_runs.with_noun("pass", "passes")} in a row",
      ])
      :stay_in | :stay_out => {}
    }
  }

  if rows.is_empty() { "nothing needs attention\n" } else { unicode.format_table(rows, []) }
}
