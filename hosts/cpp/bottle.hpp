// A C++17 interface to the library, which frees what it owns and throws its failures. The fields of
// each report are described in the generated bottle.h.
#pragma once

#include <map>
#include <memory>
#include <optional>
#include <stdexcept>
#include <string>
#include <string_view>
#include <vector>

// If the C types were hidden, GCC would warn about each class of yours that holds one.
#ifndef STET_HIDES_NOTHING
#define STET_HIDES_NOTHING
#endif
#include "bottle.h"

namespace bottle {

using Bounds = bottle_Bounds;
using Contents = bottle_Contents;
using Report = bottle_Report;
using Settings = std::map<std::string, double>;

struct Dimension {
  std::string name;
  double initial, min, max;
};

// Every value of a dimension from `low` to `high`, including both.
struct Range {
  std::string name;
  double low, high;
};

using Ranges = std::vector<Range>;

struct RangeReport {
  bottle_Verdict verdict;
  Bounds capacity_ul, glass_ul;
  bottle_BoundsOrNone fill_height_um;
  Bounds brim_um;
  Settings small_bottle;
  int64_t work;
};

// A mistake in a description, its dimensions or a request.
class Problem : public std::runtime_error {
 public:
  explicit Problem(const bottle_Problem &problem)
      : std::runtime_error(std::string(problem.message.data, problem.message.size)),
        kind(problem.kind) {
    if (problem.position.is_some) position = problem.position.value;
  }

  bottle_ProblemKind kind;
  std::optional<bottle_Position> position;
};

// A call was given text that isn't UTF-8, ran out of memory or stack, or met a bug in the library.
// Every Design can still be used.
class Stopped : public std::runtime_error {
 public:
  using std::runtime_error::runtime_error;
};

// A compiled description. Copies share it, and any number of threads may measure it at once.
class Design {
 public:
  explicit Design(std::string_view description) : heap_(std::make_shared<Heap>()) {
    bottle_DesignOrProblem result;
    check(bottle_try_Design_compile(&heap_->raw, {description.data(), description.size()}, &result));
    if (result.kind == bottle_DesignOrProblem_failed) throw Problem(result.failed);
    design_ = result.ok;
  }

  // These serve for moves too, so that no Design is ever left without its heap.
  Design(const Design &) = default;
  Design &operator=(const Design &) = default;

  std::vector<Dimension> dimensions() const {
    const bottle_DimensionSlice slice = bottle_Design_dimensions(&design_);
    std::vector<Dimension> all;
    for (size_t i = 0; i < slice.size; i++) {
      const bottle_Dimension &each = slice.data[i];
      all.push_back({{each.name.data, each.name.size}, each.initial, each.min, each.max});
    }
    return all;
  }

  Report measure(const Settings &settings, Contents contents, int64_t budget) const {
    const std::vector<bottle_Setting> borrowed = borrow(settings);

    // A call that stops loses its heap, so this one doesn't use the design's.
    Heap scratch;
    bottle_ReportOrProblem result;
    check(bottle_try_Design_measure(&scratch.raw, &design_, {borrowed.data(), borrowed.size()},
                                    &contents, budget, &result));
    if (result.kind == bottle_ReportOrProblem_failed) throw Problem(result.failed);
    return result.ok;
  }

  // Measures every bottle within the ranges. Other dimensions have their settings or initial values.
  RangeReport measure_ranges(const Settings &settings, const Ranges &ranges, Contents contents,
                             int64_t budget) const {
    const std::vector<bottle_Setting> values = borrow(settings);
    std::vector<bottle_Range> ends;
    for (const auto &[name, low, high] : ranges) {
      ends.push_back({{name.data(), name.size(), 0}, low, high});
    }

    Heap scratch;
    bottle_RangeReportOrProblem result;
    check(bottle_try_Design_measure_ranges(&scratch.raw, &design_, {values.data(), values.size()},
                                           {ends.data(), ends.size()}, &contents, budget, &result));
    if (result.kind == bottle_RangeReportOrProblem_failed) throw Problem(result.failed);

    const bottle_RangeReport &all = result.ok;
    Settings small_bottle;
    for (size_t i = 0; i < all.small_bottle.size; i++) {
      const bottle_Setting &each = all.small_bottle.data[i];
      small_bottle.emplace(std::string(each.name.data, each.name.size), each.value);
    }
    return {all.verdict, all.capacity_ul, all.glass_ul, all.fill_height_um,
            all.brim_um, small_bottle,    all.work};
  }

 private:
  // Owns everything that the calls made with it allocate.
  struct Heap {
    Heap() = default;
    Heap(const Heap &) = delete;
    Heap &operator=(const Heap &) = delete;
    ~Heap() { bottle_free_heap(&raw); }

    bottle_Heap raw{};
  };

  static std::vector<bottle_Setting> borrow(const Settings &settings) {
    std::vector<bottle_Setting> borrowed;
    for (const auto &[name, value] : settings) {
      borrowed.push_back({{name.data(), name.size(), 0}, value});
    }
    return borrowed;
  }

  static void check(bottle_TryStatus status) {
    if (status != bottle_RETURNED) throw Stopped(bottle_stopped());
  }

  std::shared_ptr<Heap> heap_;
  bottle_Design design_;
};

}  // namespace bottle
