// What the programs that measure time and memory have in common.
#pragma once

#include <cstdlib>
#include <ctime>
#include <iostream>
#include <string_view>

#include "navhistory.hpp"

namespace navhistory::testing {

inline void expect(bool is_true, const char *what) {
  if (is_true) return;
  std::cerr << "FAILED: " << what << "\n";
  std::exit(1);
}

// Responds to each load in a reply, and returns how many there were.
inline int respond(Page &page, const Reply &reply) {
  expect(!reply.problem(), "no call is turned down");
  int loads = 0;
  for (const Instruction &instruction : reply) {
    if (instruction.kind != navhistory_Instruction_load) continue;
    (void)page.response_arrived(Ticket{instruction.load.ticket});
    loads++;
  }
  return loads;
}

// Creates a frame, and lets its first load commit.
inline Frame embed(Page &page, Frame parent, std::string_view name) {
  auto [frame, reply] = page.frame_created(parent, name, "/first");
  respond(page, reply);
  return frame;
}

inline double processor_seconds() { return double(std::clock()) / CLOCKS_PER_SEC; }

// Compares the seconds that the same work took in a large session and in a small one. The margin is
// for caches, and for a list that happens to grow. A scan costs far more than that.
inline bool is_about_as_fast(double large, double small) { return large < 5 * small + 0.2; }

}  // namespace navhistory::testing
