// Checks that a session takes about as long at the end of a long history as of a short one.
#include <ctime>
#include <iostream>
#include <random>
#include <string>

#include "navhistory.hpp"

using namespace navhistory;

static void respond(Page &page, const Reply &reply) {
  for (const Instruction &instruction : reply) {
    if (instruction.kind != navhistory_Instruction_load) continue;
    (void)page.response_arrived(Ticket{instruction.load.ticket});
  }
}

static Frame embed(Page &page) {
  auto [frame, reply] = page.frame_created(main_frame, "side", "/side");
  respond(page, reply);
  return frame;
}

static void back_and_link(Page &page) {
  for (int i = 0; i < 500; i++) {
    respond(page, page.go(-1));
    respond(page, page.link_clicked(main_frame, "/other"));
  }
}

static void replace_a_page_with_a_frame(Page &page) {
  for (int i = 0; i < 5000; i++) {
    embed(page);
    respond(page, page.script_navigated(main_frame, "/other", Handling::replace));
  }
}

// Makes every kind of report, in any order. Some are turned down, and some are about ended tickets.
static void any_reports(Page &page) {
  std::mt19937 draw(1);
  Frame side = embed(page);
  Ticket ticket{};
  auto note = [&](const Reply &reply) {
    for (const Instruction &next : reply) {
      if (next.kind == navhistory_Instruction_load) ticket = Ticket{next.load.ticket};
      if (next.kind == navhistory_Instruction_ask_before_leaving) {
        ticket = Ticket{next.ask_before_leaving.ticket};
      }
    }
  };

  const char *urls[] = {"/a", "/b", "/c", "/a#1"};
  for (int i = 0; i < 100000; i++) {
    Frame frame = draw() % 2 ? main_frame : side;
    const char *url = urls[draw() % 4];
    switch (draw() % 20) {
      case 0: {
        auto [made, reply] = page.frame_created(main_frame, "side", url);
        if (!reply.problem()) side = made;
        note(reply);
        break;
      }
      case 1: note(page.frame_removed(frame)); break;
      case 2: page.scrolled(frame, 0, i); break;
      case 3: page.set_asks_before_leaving(frame, draw() % 4 == 0); break;
      case 4: note(page.link_clicked(frame, url)); break;
      case 5: note(page.script_navigated(frame, url, Handling::push)); break;
      case 6: note(page.script_navigated(frame, url, Handling::replace)); break;
      case 7: note(page.state_pushed(frame, url, "state")); break;
      case 8: page.state_replaced(frame, url, "state"); break;
      case 9: note(page.reload(frame)); break;
      case 10: note(page.go(int(draw() % 4) - 2)); break;
      case 11: note(page.answered(ticket, draw() % 4 > 0)); break;
      case 12: note(page.redirected(ticket, url)); break;
      case 13: note(page.load_failed(ticket)); break;
      case 14: page.entry(page.position()); break;
      case 15: note(page.error_page_arrived(ticket)); break;
      default: note(page.response_arrived(ticket));
    }
  }
}

// The processor time of a session that follows this many entries, each of which had a frame.
static double seconds_after(int entries, void (*session)(Page &)) {
  Page page("/");
  for (int i = 0; i < entries; i++) {
    embed(page);
    respond(page, page.link_clicked(main_frame, "/" + std::to_string(i)));
  }
  std::clock_t start = std::clock();
  session(page);
  return double(std::clock() - start) / CLOCKS_PER_SEC;
}

// The margin is for caches, and for a list that happens to grow. A scan costs far more than that.
static bool is_steady(const char *name, void (*session)(Page &)) {
  double few = seconds_after(100, session), many = seconds_after(100000, session);
  bool passes = many < 5 * few + 0.2;
  std::cout << (passes ? "" : "FAILED: ") << name << ": " << few << " s after 100 entries, and " << many
            << " s after 100,000\n";
  return passes;
}

int main() {
  bool passes = is_steady("Back and then a link", back_and_link);
  passes &= is_steady("replacing a page that has a frame", replace_a_page_with_a_frame);
  passes &= is_steady("reports of every kind", any_reports);
  return passes ? 0 : 1;
}
