// Compares the program with a slow model. generator.tests makes up files, judging.tests judges them
// and wording.tests words their reports. Each test here catches something that the others miss.
import random
import server/scenarios { run_command }
import ../command/tool { with_tool }
import ../helpers { with_results }
import ../report
import ./generator
import ./judging { judge }
import ./sample { Rule, Sample }
import ./wording { expected_exit_code, expected_report }

// No wait, the shortest one, and one that outlasts the interval. A window has no interval.
fn three_lengths(rule: Rule) -> List<Int> {
  [0, 1, if rule.kind == "window" { 2 } else { rule.ticks + 2 }]
}

// Every length, up to one that outlasts any interval of a small sample.
fn every_length(_rule: Rule) -> List<Int> {
  List.filled_by(generator.max_small_ticks + 3, length => length)
}

// Only this one has conditions, windows, times, long intervals and several requirements, and goes
// through main. To afford that, it assumes that three lengths of a break stand for them all.
test "a random file gets the model's whole report and its exit code" with scenarios {
  set_time_limit(120s)
  (has_conditions, has_times) = each((false, false), (true, false), (true, true))
  var rng = random.new(each(1..=4)), exit_codes = Map<Int, Int>()
  with_tool(() => {
    for _ in 0..1000 {
      sample = generator.random_sample(edit rng, has_conditions, has_times)
      results = judge(sample, three_lengths)
      found = run_command("", sample.input)
      expect (sample.input, found.stderr) == (sample.input, "")
      expect found.stdout == expected_report(sample, results)
      expect found.exit_code == expected_exit_code(results)
      exit_codes.increment(found.exit_code)
    }
  })

  expect exit_codes.size == 3 and exit_codes.values().all(count => count > 100)
}

// Returns the verdict that the program and the model both gave.
fn compare_on_every_length(sample: Sample) -> Text {
  results = judge(sample, every_length)
  expect (sample.input, with_results(sample.input, report.write))
    == (sample.input, expected_report(sample, results))
  results[0].verdict
}

// This one doesn't assume that, so it catches a verdict that's only wrong for a length in between.
test "the report agrees with trying each length of each break" {
  set_time_limit(120s)
  var rng = random.new(1), seen = Map<Text, Int>()
  for _ in 0..30_000 {
    sample = generator.random_small_sample(edit rng)
    seen.increment("{sample.checks[0].rule.kind} {compare_on_every_length(sample)}")
  }

  // Each kind of rule often got each verdict.
  expect seen.size == 9 and seen.values().all(count => count > 200)
}

// Random charts seldom have the rows that matter most here, such as x~101, so this tries them all.
test "a signal measured from its own edges agrees with the model on every short row" {
  set_time_limit(120s)
  rule = Rule {
    kind: each("before", "after"),
    wanted: each("steady", "high", "low"),
    ticks: each(1..=2),
    is_own_trigger: true,
    edge: each("rises", "falls", "changes", "settles"),
  }

  start = each("", "~")
  for row in generator.short_rows(5) {
    _ = compare_on_every_length(generator.one_row_sample(start + row, rule))
  }
}
