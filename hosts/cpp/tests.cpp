// Tests what only a C++ caller can: values and failures as they cross over, threads and stacks.
#include <pthread.h>

#include <cfenv>
#include <cmath>
#include <cstdio>
#include <cstdlib>
#include <future>

#include "bottle.hpp"

#define CHECK(...) check((__VA_ARGS__), #__VA_ARGS__, __LINE__)

namespace {

void check(bool holds, const char *condition, int line) {
  if (holds) return;
  std::fprintf(stderr, "tests.cpp:%d: failed: %s\n", line, condition);
  std::exit(1);
}

const char *const vial = R"(
  dimension épaisseur = 2 from 1 to 25
  body = cylinder(diameter: 40, height: 60)
  cavity = cylinder(diameter: 40 - 2 * épaisseur, height: 60).move(z: 5)
)";

const bottle::Contents fifty_ml{50'000, 3'000};

bool has(bottle::Bounds bounds, double value) { return bounds.low <= value && value <= bounds.high; }
bool within(bottle::Bounds a, bottle::Bounds b) { return has(b, a.low) && has(b, a.high); }
bool same(bottle::Bounds a, bottle::Bounds b) { return a.low == b.low && a.high == b.high; }
bool adds_up(bottle_Cells c) { return c.inside + c.outside + c.undecided == c.whole_grid; }

template <typename Error, typename Call>
std::optional<Error> thrown_by(Call call) {
  try {
    call();
    return std::nullopt;
  } catch (const Error &error) {
    return error;
  }
}

void dimensions_describe_the_sliders() {
  const auto sliders = bottle::Design(vial).dimensions();
  CHECK(sliders.size() == 1 && sliders[0].name == "épaisseur");
  CHECK(sliders[0].initial == 2 && sliders[0].min == 1 && sliders[0].max == 25);
}

void bounds_close_in_on_the_truth_up_to_the_largest_budget() {
  const bottle::Design design(vial);
  const double area = M_PI * 18 * 18;
  bottle::Report last = design.measure({}, fifty_ml, 1);
  for (int64_t budget = 16; budget <= bottle_max_budget; budget *= 16) {
    const bottle::Report next = design.measure({}, fifty_ml, budget);
    CHECK(has(next.capacity_ul, area * 55) && has(next.glass_ul, M_PI * 400 * 60 - area * 55));
    CHECK(within(next.capacity_ul, last.capacity_ul) && within(next.glass_ul, last.glass_ul));
    CHECK(adds_up(next.cavity_cells) && adds_up(next.glass_cells) && next.work <= budget);
    last = next;
  }
  CHECK(last.verdict == bottle_Verdict_large_enough);

  // In this wide mouth, the brim's last two microns hold 2 microliters. Rounding adds up to 2 more.
  CHECK(last.capacity_ul.high - last.capacity_ul.low <= 4);
  CHECK(last.fill_height_um.is_some && has(last.fill_height_um.value, (5 + 50'000 / area) * 1000));
}

void mistakes_are_thrown_and_leave_the_design_usable() {
  const auto typo = thrown_by<bottle::Problem>([] { bottle::Design("\nbody = ?"); });
  CHECK(typo && typo->kind == bottle_ProblemKind_bad_description);
  CHECK(typo->position && typo->position->line == 2 && typo->position->column == 8);

  const bottle::Design design(vial);
  const auto problem_with = [&](double wall) {
    return thrown_by<bottle::Problem>([&] { design.measure({{"épaisseur", wall}}, fifty_ml, 1); });
  };
  CHECK(problem_with(NAN).value().kind == bottle_ProblemKind_bad_setting);
  CHECK(problem_with(21).value().kind == bottle_ProblemKind_bad_shape);

  // These names are in Latin-1.
  CHECK(thrown_by<bottle::Stopped>([] { bottle::Design("\xe9paule = 1"); }).has_value());
  CHECK(thrown_by<bottle::Stopped>([&] { design.measure({{"\xe9", 1}}, fifty_ml, 1); }).has_value());
  CHECK(!problem_with(3));
}

void ranges_are_approved_refused_or_name_a_bottle() {
  const bottle::Design design(vial);
  const auto walls = [&](double low, double high) {
    return design.measure_ranges({}, {{"épaisseur", low, high}}, fifty_ml, 65'536);
  };
  auto thin = std::async(std::launch::async, walls, 1.8, 2.2);
  const bottle::RangeReport thick = walls(2, 3);
  CHECK(thick.verdict == bottle_Verdict_too_small && thick.small_bottle.at("épaisseur") <= 3);
  CHECK(design.measure(thick.small_bottle, fifty_ml, 65'536).verdict == bottle_Verdict_too_small);

  const bottle::RangeReport all = thin.get();
  CHECK(all.verdict == bottle_Verdict_large_enough && all.small_bottle.empty());
  CHECK(has(all.brim_um, 60'000) && all.fill_height_um.is_some && all.work <= 65'536);
  for (const double radius : {17.8, 18.2}) {
    const double area = M_PI * radius * radius;
    CHECK(has(all.capacity_ul, area * 55) && has(all.glass_ul, M_PI * 400 * 60 - area * 55));
    CHECK(has(all.fill_height_um.value, (5 + 50'000 / area) * 1000));
  }

  const auto mistake = thrown_by<bottle::Problem>([&] { walls(21, 22); });
  CHECK(mistake && std::string(mistake->what()).find(", with épaisseur=2") != std::string::npos);
}

void a_fill_limit_ends_the_capacity() {
  const bottle::Design design(std::string(vial) + "fill_limit = 60 - 2 * épaisseur");
  const bottle::Report one = design.measure({}, fifty_ml, 65'536);
  CHECK(one.verdict == bottle_Verdict_too_small && has(one.capacity_ul, M_PI * 18 * 18 * 51));

  const auto all = design.measure_ranges({}, {{"épaisseur", 1.8, 2.2}}, fifty_ml, 65'536);
  CHECK(all.verdict == bottle_Verdict_too_small && has(all.capacity_ul, M_PI * 17.8 * 17.8 * 50.6));
}

void ranges_close_in_on_the_truth_at_the_largest_budget() {
  const bottle::RangeReport all =
      bottle::Design(vial).measure_ranges({}, {{"épaisseur", 1, 2}}, fifty_ml, bottle_max_budget);
  CHECK(has(all.capacity_ul, M_PI * 18 * 18 * 55) && has(all.capacity_ul, M_PI * 19 * 19 * 55));
  CHECK(within(all.capacity_ul, {55'960, 62'400}) && all.work <= bottle_max_budget);
}

void threads_agree_whatever_their_rounding_modes() {
  const bottle::Design design(vial);
  const bottle::Report alone = design.measure({}, fifty_ml, 50'000);
  std::vector<std::future<bottle::Report>> calls;
  for (int mode : {FE_TONEAREST, FE_UPWARD, FE_DOWNWARD, FE_TOWARDZERO}) {
    calls.push_back(std::async(std::launch::async, [&design, mode] {
      std::fesetround(mode);
      return design.measure({}, fifty_ml, 50'000);
    }));
  }
  for (auto &call : calls) {
    const bottle::Report report = call.get();
    CHECK(same(report.capacity_ul, alone.capacity_ul) && same(report.glass_ul, alone.glass_ul));
    CHECK(report.cavity_cells.undecided == alone.cavity_cells.undecided);
  }
}

void *measure_the_deepest_description(void *) {
  std::string text = "body = " + std::string(98, '(') + "sphere(diameter: 9)" + std::string(98, ')');
  for (int i = 0; i < 249; i++) text += ".turn(x: 0.01, y: 0.01, z: 0.01)";
  const bottle::Design design(text + " cavity = sphere(diameter: 1).move(z: 4)");
  CHECK(has(design.measure({}, fifty_ml, 1000).glass_ul, M_PI / 6 * (9 * 9 * 9 - 1)));

  // The search for leaks only goes through all of the body where the cavity comes near its surface.
  const bottle::Design bare(text + " cavity = body");
  CHECK(bare.measure({}, fifty_ml, 1000).verdict == bottle_Verdict_too_small);

  // A range may reach none of the layers, or all of them.
  for (const char *last_turn : {"0.01", "t"}) {
    const bottle::Design turning("dimension t = 0 from 0 to 1 " + text.substr(0, text.rfind("0.01")) +
                                 last_turn + ") cavity = body");
    CHECK(turning.measure_ranges({}, {{"t", 0, 1}}, fifty_ml, 1024).glass_ul.high < 2000);
  }
  return nullptr;
}

void the_deepest_description_fits_a_small_stack() {
  pthread_attr_t attributes;
  pthread_t thread;
  CHECK(pthread_attr_init(&attributes) == 0 && pthread_attr_setstacksize(&attributes, 1 << 20) == 0);
  CHECK(pthread_create(&thread, &attributes, measure_the_deepest_description, nullptr) == 0);
  CHECK(pthread_join(thread, nullptr) == 0 && pthread_attr_destroy(&attributes) == 0);
}

}  // namespace

int main(int argc, char **argv) {
  if (argc > 1 && std::string(argv[1]) == "slow") {
    ranges_close_in_on_the_truth_at_the_largest_budget();
    return 0;
  }

  dimensions_describe_the_sliders();
  bounds_close_in_on_the_truth_up_to_the_largest_budget();
  mistakes_are_thrown_and_leave_the_design_usable();
  ranges_are_approved_refused_or_name_a_bottle();
  a_fill_limit_ends_the_capacity();
  threads_agree_whatever_their_rounding_modes();
  the_deepest_description_fits_a_small_stack();
}
