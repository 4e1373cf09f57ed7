import ./compiler
import ./numbers { Range }
import ./trials { Culprit, cup, tolerances }

test "the corner where the tolerances add up is found" {
  source = cup()
  question = Question { source, ranges: tolerances(source, 33.0), perfume: 50_000, needed: 53_000 }
  var search = CornerSearch(question), tried = Trials()
  expect search.refine(question, edit tried, 18) <= 1 << 17
  expect tried.culprit is some(Culprit { settings, fault: :too_small(_) })
    and settings.map(setting => setting.value) == [33.0, 9.0, 70.0]
}

test "a small corner is found wherever it is, though no one range leads toward it" {
  [a, b, c] = [each(-1.0, 1.0), each(-1.0, 1.0), each(-1.0, 1.0)]
  source = compiler.compile("""
    dimension a = 0 from -1 to 1
    dimension still = 0 from -1 to 1
    dimension b = 0 from -1 to 1
    dimension c = 0 from -1 to 1
    body = box(width: 60, depth: 50, height: 35)
    cavity = box(width: 50, depth: 40, height: 40).move(z: 5)
    fill_limit = 50 - 8 * ({a} * a + {b} * b + {c} * c)
    """)

  ends = ["a", "b", "c"].map(name => Range { name, low: -1.0, high: 1.0 })
  ranges = source.numbers.intervals([], ends)
  question = Question { source, ranges, perfume: 50_000, needed: 53_000 }
  var search = CornerSearch(question), tried = Trials()
  for rounds in 0..=18 { _ = search.refine(question, edit tried, rounds) }
  expect tried.culprit?.settings.map(setting => setting.value) == [a, 0.0, b, c]

  // The others are large enough, and cost nothing more.
  expect search.refine(question, edit tried, 19) == 8192
}
