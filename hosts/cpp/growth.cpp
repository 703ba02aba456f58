// Checks that a session takes about as long at the end of a long history as of a short one.
#include <iostream>
#include <random>
#include <string>

#include "testing.hpp"

using namespace navhistory;
using namespace navhistory::testing;

static void ask_about_buttons(const Page &page) {
  page.button_target(Page::Button::back);
  page.button_target(Page::Button::forward);
}

static void back_and_link(Page &page) {
  for (int i = 0; i < 500; i++) {
    respond(page, page.go(-1));
    respond(page, page.link_clicked(main_frame, "/other"));
  }
}

static void replace_a_page_with_a_frame(Page &page) {
  for (int i = 0; i < 5000; i++) {
    embed(page, main_frame, "side");
    respond(page, page.script_navigated(main_frame, "/other", Handling::replace));
  }
}

// Makes every kind of report, in any order. Some are turned down, and some are about ended tickets.
// The picks are nearby and the limits drop nothing, so that a long history stays long.
static void any_reports(Page &page) {
  std::mt19937 draw(1);
  Frame side = embed(page, main_frame, "side");
  Ticket ticket{};
  auto note = [&](const Reply &reply) {
    for (const Instruction &next : reply) {
      if (next.kind == navhistory_Instruction_load) ticket = Ticket{next.load.ticket};
      if (next.kind == navhistory_Instruction_ask_before_leaving) {
        ticket = Ticket{next.ask_before_leaving.ticket};
      }
    }
  };

  const char *urls[] = {"/a", "/b", "/c", "/a#1"};
  for (int i = 0; i < 100000; i++) {
    Frame frame = draw() % 2 ? main_frame : side;
    const char *url = urls[draw() % 4];
    switch (draw() % 30) {
      case 0: {
        auto [made, reply] = page.frame_created(main_frame, "side", url);
        if (!reply.problem()) side = made;
        note(reply);
        break;
      }
      case 1: note(page.frame_removed(frame)); break;
      case 2: page.scrolled(frame, 0, i); break;
      case 3: page.set_asks_before_leaving(frame, draw() % 4 == 0); break;
      case 4: note(page.link_clicked(frame, url)); break;
      case 5: note(page.script_navigated(frame, url, Handling::push)); break;
      case 6: note(page.script_navigated(frame, url, Handling::replace)); break;
      case 7: note(page.state_pushed(frame, url, "state")); break;
      case 8: page.state_replaced(frame, url, "state"); break;
      case 9: note(page.reload(frame)); break;
      case 10: note(page.go(int(draw() % 4) - 2)); break;
      case 11: note(page.answered(ticket, draw() % 4 > 0)); break;
      case 12: note(page.redirected(ticket, url)); break;
      case 13: note(page.load_failed(ticket)); break;
      case 14: page.entry(page.position()); break;
      case 15: note(page.error_page_arrived(ticket)); break;
      case 16: page.frame_used(frame); break;
      case 17: note(page.script_navigated_unprompted(frame, url, Handling::push)); break;
      case 18: note(page.state_pushed_unprompted(frame, url, "state")); break;
      case 19: note(page.reload_unprompted(frame)); break;
      case 20: note(page.go_unprompted(int(draw() % 4) - 2)); break;
      case 21: note(page.button_pressed(draw() % 2 ? Page::Button::back : Page::Button::forward)); break;
      case 22: note(page.entry_picked(page.position() + int(draw() % 4) - 2)); break;
      case 23: page.set_limit(draw() % 2 ? 1 : INT64_MAX); break;
      default: note(page.response_arrived(ticket));
    }
    ask_about_buttons(page);
  }
}

// The processor time of a session that follows this many entries, each of which had a frame.
static double seconds_after(int entries, void (*session)(Page &)) {
  Page page("/");
  for (int i = 0; i < entries; i++) {
    embed(page, main_frame, "side");
    respond(page, page.link_clicked(main_frame, "/" + std::to_string(i)));
  }
  double start = processor_seconds();
  session(page);
  return processor_seconds() - start;
}

static bool compare(const char *name, double few, double many) {
  bool passes = is_about_as_fast(many, few);
  std::cout << (passes ? "" : "FAILED: ") << name << ": " << few << " s after 100 entries, and " << many
            << " s after 100,000\n";
  return passes;
}

static bool is_steady(const char *name, void (*session)(Page &)) {
  return compare(name, seconds_after(100, session), seconds_after(100000, session));
}

// Each of these adds this many entries that the buttons skip.
static void push_hops(Page &page, Frame frame, int count) {
  for (int i = 0; i < count; i++) (void)page.state_pushed_unprompted(frame, "/hop", "");
}

static void hops_behind(Page &page, int count) { push_hops(page, main_frame, count); }

static void hops_ahead(Page &page, int count) {
  push_hops(page, main_frame, count);
  respond(page, page.go(-count));
}

static void links_in_a_removed_frame(Page &page, int count) {
  Frame side = embed(page, main_frame, "side");
  for (int i = 0; i < count; i++) respond(page, page.link_clicked(side, "/" + std::to_string(i)));
  (void)page.frame_removed(side);
  respond(page, page.go(-count / 2));
}

static double seconds_to_ask_after(int count, void (*pile_up)(Page &, int)) {
  Page page("/");
  respond(page, page.link_clicked(main_frame, "/trap"));
  pile_up(page, count);
  double start = processor_seconds();
  for (int i = 0; i < 100000; i++) ask_about_buttons(page);
  return processor_seconds() - start;
}

static bool is_steady(const char *name, void (*pile_up)(Page &, int)) {
  return compare(name, seconds_to_ask_after(100, pile_up), seconds_to_ask_after(100000, pile_up));
}

int main() {
  bool passes = is_steady("Back and then a link", back_and_link);
  passes &= is_steady("replacing a page that has a frame", replace_a_page_with_a_frame);
  passes &= is_steady("reports of every kind", any_reports);
  passes &= is_steady("asking about the buttons, with hops behind", hops_behind);
  passes &= is_steady("asking about the buttons, with hops ahead", hops_ahead);
  passes &= is_steady("asking about the buttons, among entries that are the same", links_in_a_removed_frame);
  return passes ? 0 : 1;
}
