// A small caller. It measures a bottle, or all those within some ranges, with more and more work,
// as a modeling program would once a slider has come to rest.
#include <charconv>
#include <chrono>
#include <cstdio>
#include <fstream>
#include <iterator>

#include "bottle.hpp"

namespace {

std::string read_file(const std::string &path) {
  std::ifstream file(path, std::ios::binary);
  if (!file) throw std::runtime_error("can't read " + path);
  return {std::istreambuf_iterator<char>(file), {}};
}

template <typename Number>
Number parse(std::string_view text) {
  Number number{};
  const char *end = text.data() + text.size();
  const auto [stop, error] = std::from_chars(text.data(), end, number);
  if (error != std::errc() || stop != end) {
    throw std::runtime_error("bad number: " + std::string(text));
  }
  return number;
}

bottle::Range parse_range(const std::string &name, const std::string &ends) {
  const std::runtime_error bad_range("`" + name + "` needs two numbers, as in 1..2, not " + ends);

  // With a third dot, as in 0...5, either number could own it.
  const size_t dots = ends.find("..");
  if (dots != ends.rfind("..")) throw bad_range;
  try {
    return {name, parse<double>(ends.substr(0, dots)), parse<double>(ends.substr(dots + 2))};
  } catch (const std::runtime_error &) {
    throw bad_range;
  }
}

struct Sliders {
  bottle::Settings settings;
  bottle::Ranges ranges;
};

Sliders parse_sliders(const std::vector<std::string> &arguments) {
  Sliders sliders;
  for (const std::string &argument : arguments) {
    const size_t equals = argument.find('=');
    if (equals == std::string::npos) throw std::runtime_error("expected NAME=VALUE: " + argument);

    const std::string name = argument.substr(0, equals), value = argument.substr(equals + 1);
    if (value.find("..") != std::string::npos) {
      sliders.ranges.push_back(parse_range(name, value));
    } else if (!sliders.settings.emplace(name, parse<double>(value)).second) {
      // The library refuses any other repeat, but the map would hide this one from it.
      throw std::runtime_error("`" + name + "` is set twice");
    }
  }
  return sliders;
}

// Microliters print as milliliters, and microns as millimeters.
void print_thousandths(bottle::Bounds bounds) {
  std::printf("  %7.3f to %7.3f", bounds.low / 1000.0, bounds.high / 1000.0);
}

const char *verdict_name(bottle_Verdict verdict) {
  if (verdict == bottle_Verdict_large_enough) return "large enough";
  return verdict == bottle_Verdict_too_small ? "too small" : "undecided";
}

// Returns the last row's report.
template <typename Measure>
auto print_table(int last_budget, Measure measure) {
  // This reports a bad setting before anything is printed.
  auto report = measure(1);

  std::printf("%7s%8s%20s%20s%20s%20s\n", "budget", "ms", "capacity (mL)", "glass (mL)",
              "brim (mm)", "fill height (mm)");
  for (int budget = 1 << 10; budget <= last_budget; budget *= 4) {
    const auto start = std::chrono::steady_clock::now();
    report = measure(budget);
    const std::chrono::duration<double, std::milli> time = std::chrono::steady_clock::now() - start;

    std::printf("%7d%8.1f", budget, time.count());
    print_thousandths(report.capacity_ul);
    print_thousandths(report.glass_ul);
    print_thousandths(report.brim_um);
    if (report.fill_height_um.is_some) {
      print_thousandths(report.fill_height_um.value);
    } else {
      std::printf("%20s", "-");
    }
    std::printf("  %s\n", verdict_name(report.verdict));
  }
  return report;
}

// Each value has all the digits that it takes to be read back the same.
void print_arguments(const bottle::Settings &settings) {
  for (const auto &[name, value] : settings) {
    char digits[32] = {};
    std::to_chars(digits, digits + sizeof digits - 1, value);
    std::printf(" %s=%s", name.c_str(), digits);
  }
}

bottle_Verdict gauge(const bottle::Design &design, const Sliders &sliders, bottle::Contents contents) {
  const auto measure_one = [&](int budget) {
    return design.measure(sliders.settings, contents, budget);
  };
  if (sliders.ranges.empty()) return print_table(1 << 18, measure_one).verdict;

  const bottle::RangeReport report = print_table(1 << 20, [&](int budget) {
    return design.measure_ranges(sliders.settings, sliders.ranges, contents, budget);
  });
  if (report.verdict == bottle_Verdict_too_small) {
    std::printf("too small:");
    print_arguments(report.small_bottle);
    std::printf("\n");
  }
  return report.verdict;
}

}  // namespace

// Exits with 0 if every bottle is large enough, 1 if that isn't known, and 2 for a mistake.
int main(int argc, char **argv) {
  if (argc < 4) {
    std::fprintf(stderr,
                 "usage: gauge FILE PERFUME_MICROLITERS AIR_MICROLITERS "
                 "[NAME=VALUE | NAME=LOW..HIGH]...\n");
    return 2;
  }

  try {
    const bottle::Design design(read_file(argv[1]));
    const bottle::Contents contents{parse<int64_t>(argv[2]), parse<int64_t>(argv[3])};
    const Sliders sliders = parse_sliders({argv + 4, argv + argc});
    return gauge(design, sliders, contents) == bottle_Verdict_large_enough ? 0 : 1;
  } catch (const bottle::Problem &problem) {
    // A mistake within the ranges may only be found after some rows.
    std::fflush(stdout);
    if (const auto at = problem.position) {
      std::fprintf(stderr, "%s:%lld:%lld: ", argv[1], (long long)at->line, (long long)at->column);
    }
    std::fprintf(stderr, "%s\n", problem.what());
  } catch (const std::exception &error) {
    std::fprintf(stderr, "%s\n", error.what());
  }
  return 2;
}
