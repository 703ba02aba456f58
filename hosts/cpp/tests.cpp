// Checks that each call, instruction and problem gets between C++ and the library intact.
#include <cstdlib>
#include <iostream>

#include "describe.hpp"

using namespace navhistory;

#define EXPECT(actual, expected) expect((actual), (expected), __LINE__)

static void expect(const std::string &actual, const std::string &expected, int line) {
  if (actual == expected) return;
  std::cerr << "tests.cpp:" << line << ": expected \"" << expected << "\", got \"" << actual << "\"\n";
  std::exit(1);
}

static void expect(const Reply &reply, const std::string &expected, int line) {
  std::string text = reply.problem() ? "turned down" : "";
  for (const auto &instruction : reply) text += (text.empty() ? "" : "; ") + describe(instruction);
  expect(text, expected, line);
}

static void expect(std::optional<Problem> actual, Problem expected, int line) {
  expect(actual ? std::to_string(*actual) : "no problem", std::to_string(expected), line);
}

static void a_superseded_response_is_ignored() {
  Page page("a");
  EXPECT(page.link_clicked(main_frame, "slow"), "load 1 frame 0 slow");
  EXPECT(page.link_clicked(main_frame, "b"), "abort 1; load 2 frame 0 b");
  EXPECT(page.redirected(Ticket{2}, "c"), "load 3 frame 0 c");
  EXPECT(page.response_arrived(Ticket{1}), "");
  EXPECT(page.response_arrived(Ticket{3}), "commit 3 frame 0 c");
  EXPECT(describe(page), "a [c]");
}

static void a_failed_load_changes_nothing() {
  Page page("a");
  EXPECT(page.link_clicked(main_frame, "b"), "load 1 frame 0 b");
  EXPECT(page.load_failed(Ticket{1}), "");
  EXPECT(page.response_arrived(Ticket{1}), "");
  EXPECT(describe(page), "[a]");
}

static void frames_come_and_go() {
  Page page("a");
  auto [side, reply] = page.frame_created(main_frame, "side", "x");
  EXPECT(reply, "load 1 frame 1 x");
  EXPECT(describe(page), "[a+x]");
  EXPECT(page.frame_created(main_frame, "side", "y").reply.problem(), navhistory_Problem_name_taken);
  EXPECT(page.frame_created(side, "deep", "y").reply.problem(), navhistory_Problem_empty_frame);
  EXPECT(page.frame_removed(main_frame).problem(), navhistory_Problem_main_frame_stays);
  EXPECT(page.frame_removed(side), "abort 1");
  EXPECT(describe(page), "[a]");
}

static void going_back_reloads_only_what_differs() {
  Page page("a");
  auto [side, reply] = page.frame_created(main_frame, "side", "x");
  EXPECT(page.response_arrived(Ticket{1}), "commit 1 frame 1 x");
  page.scrolled(side, 3, 400);
  EXPECT(page.scrolled(Frame{9}, 0, 0), navhistory_Problem_no_such_frame);
  EXPECT(page.link_clicked(side, "y"), "load 2 frame 1 y");
  EXPECT(page.response_arrived(Ticket{2}), "commit 2 frame 1 y");
  EXPECT(page.go(-1), "load 3 frame 1 x");
  EXPECT(page.response_arrived(Ticket{3}), "commit 3 frame 1 x; scroll frame 1 to 3,400");
  EXPECT(describe(page), "[a+x] a+y");
  EXPECT(page.go(INT64_MIN).problem(), navhistory_Problem_no_such_entry);
}

static void a_document_is_asked_before_it_is_left() {
  Page page("a");
  page.set_asks_before_leaving(main_frame, true);
  EXPECT(page.link_clicked(main_frame, "b"), "ask 1 frames 0");
  EXPECT(page.answered(Ticket{1}, false), "");
  EXPECT(page.link_clicked(main_frame, "b"), "ask 2 frames 0");
  EXPECT(page.answered(Ticket{2}, true), "load 3 frame 0 b");
}

static void a_response_is_held_for_a_late_question() {
  Page page("a");
  EXPECT(page.link_clicked(main_frame, "b"), "load 1 frame 0 b");
  page.set_asks_before_leaving(main_frame, true);
  EXPECT(page.response_arrived(Ticket{1}), "ask 2 frames 0");
  EXPECT(page.answered(Ticket{2}, false), "abort 1");
  EXPECT(describe(page), "[a]");
}

static void scripts_push_replace_and_reload() {
  Page page("a");
  EXPECT(page.script_navigated(main_frame, "b", Handling::push), "load 1 frame 0 b");
  EXPECT(page.response_arrived(Ticket{1}), "commit 1 frame 0 b");
  EXPECT(page.script_navigated(main_frame, "c", Handling::replace), "load 2 frame 0 c");
  EXPECT(page.response_arrived(Ticket{2}), "commit 2 frame 0 c");
  EXPECT(describe(page), "a [c]");
  EXPECT(page.reload(main_frame), "load 3 frame 0 c");
  EXPECT(page.go(-1), "abort 3; load 4 frame 0 a");
  EXPECT(page.reload(main_frame).problem(), navhistory_Problem_being_left);
}

static void a_visit_keeps_its_state() {
  Page page("a");
  page.state_replaced(main_frame, "a1", "one");
  EXPECT(page.state_pushed(main_frame, "a2", "two"), "");
  EXPECT(page.reload(main_frame), "load 1 frame 0 a2");
  EXPECT(page.response_arrived(Ticket{1}), "commit 1 frame 0 a2 with two; scroll frame 0 to 0,0");
  EXPECT(page.go(-1), "move frame 0 a1 with one; scroll frame 0 to 0,0");
}

static void a_response_can_be_an_error_page() {
  Page page("a");
  EXPECT(page.link_clicked(main_frame, "b"), "load 1 frame 0 b");
  EXPECT(page.error_page_arrived(Ticket{1}), "commit 1 frame 0 b");
  EXPECT(page.scrolled(main_frame, 0, 0), navhistory_Problem_error_page);
  EXPECT(describe(page), "a [b]");
}

static void a_page_does_not_overrule_its_user() {
  Page page("a");
  EXPECT(page.state_pushed_unprompted(main_frame, "a2", "two"), "");
  EXPECT(page.reload_unprompted(main_frame), "load 1 frame 0 a2");
  EXPECT(page.go_unprompted(-1), "abort 1; move frame 0 a; scroll frame 0 to 0,0");
  EXPECT(page.go_unprompted(1).problem(), navhistory_Problem_overrules_user);
  EXPECT(page.link_clicked(main_frame, "b"), "load 2 frame 0 b");
  EXPECT(page.reload_unprompted(main_frame).problem(), navhistory_Problem_overrules_user);
  EXPECT(page.script_navigated_unprompted(main_frame, "c", Handling::push).problem(),
         navhistory_Problem_overrules_user);
}

static void the_buttons_skip_hops() {
  Page page("a");
  EXPECT(describe_buttons(page), "Back off, Forward off");
  EXPECT(page.frame_used(Frame{9}), navhistory_Problem_no_such_frame);
  page.frame_used(main_frame);
  EXPECT(page.script_navigated_unprompted(main_frame, "hop", Handling::push), "load 1 frame 0 hop");
  EXPECT(page.response_arrived(Ticket{1}), "commit 1 frame 0 hop");
  EXPECT(page.state_pushed_unprompted(main_frame, "b", ""), "");
  EXPECT(describe_buttons(page), "Back to 0, Forward off");
  EXPECT(page.button_pressed(Page::Button::forward).problem(), navhistory_Problem_no_such_entry);
  EXPECT(page.button_pressed(Page::Button::back), "load 2 frame 0 a");
  EXPECT(describe_buttons(page), "Back off, Forward to 2");
}

static void the_menu_goes_to_the_entry_that_was_picked() {
  Page page("a");
  EXPECT(page.state_pushed(main_frame, "b", ""), "");
  EXPECT(page.link_clicked(main_frame, "c"), "load 1 frame 0 c");
  EXPECT(page.response_arrived(Ticket{1}), "commit 1 frame 0 c");
  EXPECT(page.go_unprompted(-1), "load 2 frame 0 b");
  EXPECT(page.entry_picked(INT64_MIN).problem(), navhistory_Problem_no_such_entry);
  EXPECT(page.entry_picked(0), "abort 2; load 3 frame 0 a");
}

static void a_limit_drops_the_oldest_entries() {
  Page page("a");
  EXPECT(page.set_limit(1), navhistory_Problem_limit_too_low);
  page.set_limit(INT64_MAX);
  EXPECT(page.state_pushed(main_frame, "b", "one"), "");
  EXPECT(page.state_pushed(main_frame, "c", "two"), "");
  EXPECT(describe(page), "a b [c]");
  page.set_limit(2);
  EXPECT(describe(page), "b [c]");
  EXPECT(page.state_pushed(main_frame, "d", ""), "");
  EXPECT(describe_buttons(page), "Back to 0, Forward off");
  EXPECT(page.go(-1), "move frame 0 c with two; scroll frame 0 to 0,0");
}

static void odd_arguments_do_not_stop_the_process() {
  Page page(std::string_view{});
  EXPECT(page.link_clicked(Frame{-1}, "b").problem(), navhistory_Problem_no_such_frame);
  EXPECT(page.entry(INT64_MIN).problem(), navhistory_Problem_no_such_entry);

  const std::string not_utf8("\xff\0\xed\xa0\x80", 5);
  EXPECT(page.link_clicked(main_frame, not_utf8), "load 1 frame 0 " + not_utf8);
}

int main() {
  a_superseded_response_is_ignored();
  a_failed_load_changes_nothing();
  frames_come_and_go();
  going_back_reloads_only_what_differs();
  a_document_is_asked_before_it_is_left();
  a_response_is_held_for_a_late_question();
  scripts_push_replace_and_reload();
  a_visit_keeps_its_state();
  a_response_can_be_an_error_page();
  a_page_does_not_overrule_its_user();
  the_buttons_skip_hops();
  the_menu_goes_to_the_entry_that_was_picked();
  a_limit_drops_the_oldest_entries();
  odd_arguments_do_not_stop_the_process();
  std::cout << "The C++ tests passed.\n";
}
