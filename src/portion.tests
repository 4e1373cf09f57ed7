import ./compiler
import ./program { Program }

fn tank() -> Program {
  compiler.compile("""
    dimension width = 40 from 0 to 50
    dimension height = 20 from 10 to 40
    body = box(width: 60, depth: 50, height: 30)
    cavity = box(width: width, depth: 40, height: height).move(z: 5)
    """)
}

fn ranges(least_width: F64, least_height: F64) -> List<Interval> {
  [
    Interval { low: least_width, high: 50.0 },
    Interval { low: least_height, high: least_height + 4.0 },
  ]
}

test "a portion is halved once its ranges are what keep its bounds apart" {
  (source, asked) = (tank(), ranges(30.0, 30.0))
  question = Question { source, ranges: asked, perfume: 1000, needed: 1000 }
  var lower = Portion(question), tried = Trials(), upper: Portion? = none
  while upper is none and lower.spent < 10_000 { upper = lower.advance(question, edit tried) }

  expect lower.findings.capacity.low <= 30_000 and 50_000 <= lower.findings.capacity.high
  expect lower.ranges == [Interval { low: 30.0, high: 40.0 }, asked[1]]
  expect upper is some(half) and half.ranges == ranges(40.0, 30.0)
}

test "a portion that may have a mistake promises nothing" {
  (source, asked) = (tank(), ranges(0.0, 30.0))
  question = Question { source, ranges: asked, perfume: 1000, needed: 1000 }
  var all = Portion(question)
  all.study(question)
  expect all.findings == anything and all.next == :trial(0)
}

test "cavities with no opening have their brims at their own tops" {
  (source, asked) = (tank(), ranges(30.0, 10.0))
  question = Question { source, ranges: asked, perfume: 1000, needed: 1000 }
  var all = Portion(question)
  all.study(question)
  expect all.findings.brim == Bounds { low: 14_999, high: 19_001 }
}
