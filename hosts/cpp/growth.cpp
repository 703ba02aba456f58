// Checks that a session takes about as long at the end of a long history as of a short one.
#include <ctime>
#include <iostream>
#include <string>

#include "navhistory.hpp"

using namespace navhistory;

static void respond(Page &page, const Reply &reply) {
  for (const Instruction &instruction : reply) {
    if (instruction.kind != navhistory_Instruction_load) continue;
    (void)page.response_arrived(Ticket{instruction.load.ticket});
  }
}

static Frame embed(Page &page) {
  auto [frame, reply] = page.frame_created(main_frame, "side", "/side");
  respond(page, reply);
  return frame;
}

static void back_and_link(Page &page) {
  for (int i = 0; i < 500; i++) {
    respond(page, page.go(-1));
    respond(page, page.link_clicked(main_frame, "/other"));
  }
}

static void replace_a_page_with_a_frame(Page &page) {
  for (int i = 0; i < 5000; i++) {
    embed(page);
    respond(page, page.script_navigated(main_frame, "/other", Handling::replace));
  }
}

// The processor time of a session that follows this many entries, each of which had a frame.
static double seconds_after(int entries, void (*session)(Page &)) {
  Page page("/");
  for (int i = 0; i < entries; i++) {
    embed(page);
    respond(page, page.link_clicked(main_frame, "/" + std::to_string(i)));
  }
  std::clock_t start = std::clock();
  session(page);
  return double(std::clock() - start) / CLOCKS_PER_SEC;
}

// The margin is for caches, and for a list that happens to grow. A scan costs far more than that.
static bool is_steady(const char *name, void (*session)(Page &)) {
  double few = seconds_after(100, session), many = seconds_after(100000, session);
  bool passes = many < 5 * few + 0.2;
  std::cout << (passes ? "" : "FAILED: ") << name << ": " << few << " s after 100 entries, and " << many
            << " s after 100,000\n";
  return passes;
}

int main() {
  bool passes = is_steady("Back and then a link", back_and_link);
  passes &= is_steady("replacing a page that has a frame", replace_a_page_with_a_frame);
  return passes ? 0 : 1;
}
