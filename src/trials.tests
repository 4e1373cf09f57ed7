import ./compiler
import ./numbers { Range }

fn cup() -> Program {
  compiler.compile("""
    dimension bore = 34 from 0 to 38
    dimension base = 6 from 1 to 12
    dimension height = 70 from 60 to 80
    body = cylinder(diameter: 40, height: height)
    cavity = cylinder(diameter: bore, height: 90).move(z: base)
    """)
}

fn tolerances(source: Program, least_bore: F64) -> List<Interval> {
  source.numbers.intervals(
    [],
    [
      Range { name: "bore", low: least_bore, high: 35.0 },
      Range { name: "base", low: 5.0, high: 9.0 },
    ],
  )
}

test "the corner where the tolerances add up is found" {
  source = cup()
  question = Question { source, ranges: tolerances(source, 33.0), perfume: 50_000, needed: 53_000 }
  var trials = Trials(question)
  expect trials.try_corners(question, 18) <= 1 << 17
  expect trials.culprit is some(Culprit { settings, fault: :too_small(_) })
    and settings.map(setting => setting.value) == [33.0, 9.0, 70.0]
}

test "the first culprit stands, whether it's too small or a mistake" {
  source = cup()
  question = Question { source, ranges: tolerances(source, 0.0), perfume: 50_000, needed: 53_000 }
  var trials = Trials(question)
  (first, second) = each((0.0, 0.5), (0.5, 0.0))
  for share in [1.0, first, second] {
    _ = trials.measure(question, question.ranges, [share, 0.0, 0.0], min_rounds)
  }

  expect trials.culprit is some(found)
    and found.settings[0].value == 35.0 * first
    and (found.fault is :mistake(_)) == (first == 0.0)
}

test "a small corner is found wherever it is, though no one range leads toward it" {
  [a, b, c] = [each(-1.0, 1.0), each(-1.0, 1.0), each(-1.0, 1.0)]
  source = compiler.compile("""
    dimension a = 0 from -1 to 1
    dimension still = 0 from -1 to 1
    dimension b = 0 from -1 to 1
    dimension c = 0 from -1 to 1
    body = box(width: 60, depth: 50, height: 35)
    cavity = box(width: 50, depth: 40, height: 40).move(z: 5)
    fill_limit = 50 - 8 * ({a} * a + {b} * b + {c} * c)
    """)

  ends = ["a", "b", "c"].map(name => Range { name, low: -1.0, high: 1.0 })
  ranges = source.numbers.intervals([], ends)
  question = Question { source, ranges, perfume: 50_000, needed: 53_000 }
  var trials = Trials(question)
  for rounds in 0..=18 { _ = trials.try_corners(question, rounds) }
  expect trials.culprit?.settings.map(setting => setting.value) == [a, 0.0, b, c]

  // The others are large enough, and cost nothing more.
  expect trials.try_corners(question, 19) == 8192
}
