// Drawn bottles whose dimensions range, compared with their own bottles measured one by one.

import random
import ../bottle { Contents, Design }
import ../src/bounds { Bounds }
import ../src/drawn { any_formula, any_range, any_solid, sliders }
import ../src/numbers { Range, Setting }

// Its dent may pierce the cavity, and its bore may miss the chamber or fall short of the mouth.
fn any_design(edit rng: random.Rng) -> Design {
  Design.compile("""
    {sliders}
    dent = {any_solid(edit rng, rng.below(2))}.move(x: 22)
    body = box(width: 50, depth: 50, height: {any_formula(edit rng, 55.0, 4.0)}).move(z: -25) - dent
    bore = cylinder(diameter: 9, height: 24).move(z: {any_formula(edit rng, 8.0, 6.0)})
    cavity = {any_solid(edit rng, rng.below(3))} + bore
    """)
}

fn is_within(fine: Bounds, rough: Bounds) -> Bool { fine.widened(rough) == rough }

test "bounds for ranges agree with those of their bottles, and only narrow" (seed: u32) {
  set_time_limit(300s)
  var rng = random.new(seed)
  design = any_design(edit rng)
  (s, t) = (any_range(edit rng), any_range(edit rng))
  ranges = [
    Range { name: "s", low: s.low, high: s.high },
    Range { name: "t", low: t.low, high: t.high },
  ]
  contents = Contents { perfume_ul: 1 + rng.below(1500), air_ul: rng.below(1500) }
  all = design.measure_ranges([], ranges, contents, 16_384) catch mistake {
    values = mistake.message.cut_text(", with ").1 else panic("a mistake has its values")
    settings = values.words().map(word => {
      (name, value) = word.cut('=')
      Setting { name, value: value?.to_float() else F64.nan() }
    })

    _ = design.measure(settings, contents, 1) catch again {
      expect "{again}, with {values}" == "{mistake}"
      return
    }

    panic("those values make no mistake")
  }

  rough = design.measure_ranges([], ranges, contents, 1 + rng.below(8192))
  expect is_within(all.capacity_ul, rough.capacity_ul) and is_within(all.glass_ul, rough.glass_ul)
  expect rough.verdict is :undecided or rough.verdict == all.verdict

  for _ in 0..3 {
    settings = [
      Setting { name: "s", value: s.at(F64(rng.below(3)) / 2.0) },
      Setting { name: "t", value: t.at(F64(rng.below(3)) / 2.0) },
    ]

    one = design.measure(settings, contents, 4096) catch _ {
      expect all.capacity_ul.low == 0
      continue
    }

    expect one.capacity_ul.overlaps(all.capacity_ul) and one.glass_ul.overlaps(all.glass_ul)
    expect one.brim_um.overlaps(all.brim_um)
    if one.fill_height_um is some(a) and all.fill_height_um is some(b) { expect a.overlaps(b) }
  }
}
