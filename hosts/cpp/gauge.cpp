// A small caller. It measures a bottle with more and more work, as a modeling program would once a
// slider has come to rest.
#include <charconv>
#include <chrono>
#include <cstdio>
#include <fstream>
#include <iterator>

#include "bottle.hpp"

namespace {

std::string read_file(const std::string &path) {
  std::ifstream file(path, std::ios::binary);
  if (!file) throw std::runtime_error("can't read " + path);
  return {std::istreambuf_iterator<char>(file), {}};
}

template <typename Number>
Number parse(std::string_view text) {
  Number number{};
  const char *end = text.data() + text.size();
  const auto [stop, error] = std::from_chars(text.data(), end, number);
  if (error != std::errc() || stop != end) {
    throw std::runtime_error("bad number: " + std::string(text));
  }
  return number;
}

bottle::Settings parse_settings(const std::vector<std::string> &arguments) {
  bottle::Settings settings;
  for (const std::string &argument : arguments) {
    const size_t equals = argument.find('=');
    if (equals == std::string::npos) throw std::runtime_error("expected NAME=VALUE: " + argument);
    settings[argument.substr(0, equals)] = parse<double>(argument.substr(equals + 1));
  }
  return settings;
}

// Microliters print as milliliters, and microns as millimeters.
void print_thousandths(bottle::Bounds bounds) {
  std::printf("  %7.3f to %7.3f", bounds.low / 1000.0, bounds.high / 1000.0);
}

const char *verdict_name(bottle_Verdict verdict) {
  if (verdict == bottle_Verdict_large_enough) return "large enough";
  return verdict == bottle_Verdict_too_small ? "too small" : "undecided";
}

// Returns the last row's verdict.
bottle_Verdict print_table(const bottle::Design &design, const bottle::Settings &settings,
                           bottle::Contents contents) {
  // This reports a bad setting before anything is printed.
  bottle::Report report = design.measure(settings, contents, 1);

  std::printf("%7s%8s%20s%20s%20s%20s\n", "budget", "ms", "capacity (mL)", "glass (mL)",
              "brim (mm)", "fill height (mm)");
  for (int budget = 1 << 10; budget <= 1 << 18; budget *= 4) {
    const auto start = std::chrono::steady_clock::now();
    report = design.measure(settings, contents, budget);
    const std::chrono::duration<double, std::milli> time = std::chrono::steady_clock::now() - start;

    std::printf("%7d%8.1f", budget, time.count());
    print_thousandths(report.capacity_ul);
    print_thousandths(report.glass_ul);
    print_thousandths(report.brim_um);
    if (report.fill_height_um.is_some) {
      print_thousandths(report.fill_height_um.value);
    } else {
      std::printf("%20s", "-");
    }
    std::printf("  %s\n", verdict_name(report.verdict));
  }
  return report.verdict;
}

}  // namespace

// Exits with 0 if the bottle is large enough, 1 if it isn't known to be, and 2 for a mistake.
int main(int argc, char **argv) {
  if (argc < 4) {
    std::fprintf(stderr, "usage: gauge FILE PERFUME_MICROLITERS AIR_MICROLITERS [NAME=VALUE]...\n");
    return 2;
  }

  try {
    const bottle::Design design(read_file(argv[1]));
    const bottle::Contents contents{parse<int64_t>(argv[2]), parse<int64_t>(argv[3])};
    const bottle::Settings settings = parse_settings({argv + 4, argv + argc});
    return print_table(design, settings, contents) == bottle_Verdict_large_enough ? 0 : 1;
  } catch (const bottle::Problem &problem) {
    if (const auto at = problem.position) {
      std::fprintf(stderr, "%s:%lld:%lld: ", argv[1], (long long)at->line, (long long)at->column);
    }
    std::fprintf(stderr, "%s\n", problem.what());
  } catch (const std::exception &error) {
    std::fprintf(stderr, "%s\n", error.what());
  }
  return 2;
}
