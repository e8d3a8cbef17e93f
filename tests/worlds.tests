// Makes up inputs to `triage`. They use few names, so that jobs often overlap and rules meet.
import flaky { Policy, Report, TestResult, triage }
import random { Rng }

pub data World {
  history: List<TestResult>,
  revision: Text,
  quarantined: List<Text>,
  policy: Policy,
  known_flaky: List<Text> = [],
}

pub fn World.report(self, budget: Size = 0) -> Report {
  triage(@history, @revision, budget, @quarantined, @policy, @known_flaky)
}

// A test gets only so many seeds, and the rarer rules need more worlds than that. This makes
// `count` that name no job, and as many again that do.
pub fn worlds(seed: Int, count: Size) -> List<World> {
  var rng = random.new(seed)
  unnamed = List.filled_by(count, _ => world(edit rng, [""]))
  unnamed + List.filled_by(count, _ => world(edit rng, ["", "i", "j", "k"]))
}

// The same world with a list of known flaky tests, in which a name may be repeated or have no
// results.
pub fn World.with_list(self, seed: Int) -> World {
  var rng = random.new(seed)
  World { ..self, known_flaky: List.filled_by(rng.between(1, 12), _ => "t{rng.below(13)}") }
}

// Worlds in which many machines fail most of what they run, so that their rounds have little but
// each other to go by. One ruling then often leads to another.
pub fn crowded_worlds(seed: Int, count: Size) -> List<World> {
  var rng = random.new(seed)
  List.filled_by(count, _ => crowded_world(edit rng))
}

fn crowded_world(edit rng: Rng) -> World {
  names = List.filled_by(pick(edit rng, [8, 12, 16]), i => "t{i}")
  var history = List<TestResult>()
  for n in 0..rng.between(6, 14) {
    revision = "r{rng.below(2)}"
    machine = "m{rng.below(5)}"
    job = if rng.chance(0.7) { "j{n}" } else { "" }
    for i, name in rng.sample(names, rng.between(2, 7)) {
      outcome: flaky.Outcome = if i == 3 and rng.chance(0.7) { :passed } else { :failed }
      history.push(TestResult { test: name, revision, machine, outcome, job })
    }
  }

  World {
    revision: history[0].revision,
    history,
    quarantined: [],
    policy: Policy { outage_percent: 75, outage_tests: rng.between(4, 5) },
  }
}

fn world(edit rng: Rng, job_names: [Text]) -> World {
  names = List.filled_by(pick(edit rng, [1, 3, 6, 12]), i => "t{i}")
  revision_count = pick(edit rng, [1, 2, 4, 12])
  var history = List<TestResult>()
  for _ in 0..rng.between(1, 24) {
    // Jobs aren't in order of revision, as happens with branches and late reruns.
    revision = "r{rng.below(revision_count)}"
    machine = "m{rng.below(3)}"
    job = pick(edit rng, job_names)
    failure_rate = pick(edit rng, [0.0, 0.2, 0.5, 0.9, 1.0, 1.0])
    tests = rng.sample(names, pick(edit rng, [names.size, rng.between(1, names.size)]))
    dies_at = if job_names.size > 1 and rng.chance(0.4) {
      rng.below(tests.size)
    } else {
      tests.size
    }

    for i, name in tests {
      has_failed = i >= dies_at or rng.chance(failure_rate)
      outcome: flaky.Outcome = if has_failed { :failed } else { :passed }
      history.push(TestResult { test: name, revision, machine, outcome, job })
    }
  }

  // Jobs that run at the same time have their results mixed up.
  if rng.chance(0.2) { rng.shuffle(edit history) }
  World {
    revision: history[rng.below(history.size)].revision,
    history,
    quarantined: names.filter(_ => rng.chance(0.5)),
    policy: policy(edit rng),
  }
}

fn policy(edit rng: Rng) -> Policy {
  Policy {
    confidence: pick(edit rng, [0.001, 0.7, 0.9, 0.99, 0.999]),
    breakage_rate: pick(edit rng, [0.001, 0.05, 0.05, 0.3, 0.999]),
    window: pick(edit rng, [1, 3, 100]),
    outage_percent: pick(edit rng, [51, 60, 75, 90, 100]),
    outage_tests: pick(edit rng, [1, 2, 3, 5, 100]),
    cut_tests: pick(edit rng, [1, 2, 4, 10]),
    unrun_worth: pick(edit rng, [0.1, 0.6, 1.0]),
    flips_to_enter: rng.between(1, 3),
    passes_to_leave: pick(edit rng, [1, 2, 4, 50]),
  }
}

fn pick<T: Copy>(edit rng: Rng, choices: [T]) -> T { choices[rng.below(choices.size)] }
