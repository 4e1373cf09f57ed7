import ./compiler
import ./numbers { Range }

pub fn cup() -> Program {
  compiler.compile("""
    dimension bore = 34 from 0 to 38
    dimension base = 6 from 1 to 12
    dimension height = 70 from 60 to 80
    body = cylinder(diameter: 40, height: height)
    cavity = cylinder(diameter: bore, height: 90).move(z: base)
    """)
}

pub fn tolerances(source: Program, least_bore: F64) -> List<Interval> {
  source.numbers.intervals(
    [],
    [
      Range { name: "bore", low: least_bore, high: 35.0 },
      Range { name: "base", low: 5.0, high: 9.0 },
    ],
  )
}

test "the first culprit stands, whether it's too small or a mistake" {
  source = cup()
  question = Question { source, ranges: tolerances(source, 0.0), perfume: 50_000, needed: 53_000 }
  var trials = Trials()
  (first, second) = each((0.0, 0.5), (0.5, 0.0))
  for share in [1.0, first, second] {
    settings = source.numbers.settings_at(question.ranges, [share, 0.0, 0.0])
    _ = trials.measure(question, settings, min_rounds)
  }

  expect trials.culprit is some(found)
    and found.settings[0].value == 35.0 * first
    and (found.fault is :mistake(_)) == (first == 0.0)
}
