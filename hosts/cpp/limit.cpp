// Checks that a page with a limit takes no more time or memory as it drops entries.
#include <sys/resource.h>

#include <iostream>
#include <string>

#include "testing.hpp"

using namespace navhistory;
using namespace navhistory::testing;

static const std::string state(2048, 's');

static long peak_kb() {
  rusage usage;
  getrusage(RUSAGE_SELF, &usage);
#ifdef __APPLE__
  return usage.ru_maxrss / 1024;
#else
  return usage.ru_maxrss;
#endif
}

static Frame embed_with_state(Page &page, Frame parent) {
  Frame frame = embed(page, parent, "side");
  page.state_replaced(frame, "/side", state);
  return frame;
}

// Each of these adds one entry.
static void push_after_a_click(Page &page) {
  page.frame_used(main_frame);
  respond(page, page.state_pushed(main_frame, "/pushed", state));
}

static void push_a_hop(Page &page) { respond(page, page.state_pushed_unprompted(main_frame, "/hop", state)); }

static void push_with_some_clicks(Page &page) {
  static int count = 0;
  if (count++ % 3 == 0) page.frame_used(main_frame);
  push_a_hop(page);
}

static void leave_a_page_with_frames(Page &page) {
  embed_with_state(page, embed_with_state(page, main_frame));
  static int count = 0;
  respond(page, page.link_clicked(main_frame, "/" + std::to_string(count++)));
}

static void push_in_a_passing_frame(Page &page) {
  Frame frame = embed_with_state(page, main_frame);
  respond(page, page.state_pushed_unprompted(frame, "/hop", state));
  respond(page, page.frame_removed(frame));
}

static double seconds_to_add(Page &page, int count, void (*add)(Page &)) {
  double start = processor_seconds();
  for (int i = 0; i < count; i++) add(page);
  return processor_seconds() - start;
}

// The margins are for noise. Keeping even 8 bytes of each entry would take 4 MB.
static void stays_small(const char *name, void (*add)(Page &)) {
  Page page("/a");
  page.set_limit(50);
  respond(page, page.link_clicked(main_frame, "/b"));
  seconds_to_add(page, 1000, add);
  double early = seconds_to_add(page, 1000, add);
  long early_kb = peak_kb();
  seconds_to_add(page, 497000, add);
  double late = seconds_to_add(page, 1000, add);
  long growth_kb = peak_kb() - early_kb;
  std::cout << name << ": " << early << " s for the second thousand, " << late << " s for the last, and "
            << growth_kb << " KB more\n";
  expect(page.length() == 50 && page.position() == 49, "the history is full");
  expect(page.button_target(Page::Button::back).has_value(), "Back leads somewhere");
  expect(late < 3 * early + 0.005, "it doesn't slow down");
  expect(growth_kb < 1024, "memory doesn't grow");
}

// Half the entries are the user's, so hops are dropped from the very middle.
static double seconds_when_half_mine(int limit, void (*add)(Page &)) {
  Page page("/a");
  page.set_limit(limit);
  seconds_to_add(page, limit / 2, leave_a_page_with_frames);
  seconds_to_add(page, limit / 2, push_a_hop);
  return seconds_to_add(page, 100000, add);
}

static double seconds_when_full(int limit, void (*add)(Page &)) {
  Page page("/a");
  page.set_limit(limit);
  respond(page, page.link_clicked(main_frame, "/b"));
  seconds_to_add(page, limit, add);
  return seconds_to_add(page, 50000, add);
}

static void is_as_fast_with_a_high_limit(const char *name, void (*add)(Page &),
                                         double (*measure)(int, void (*)(Page &)) = seconds_when_full) {
  double low = measure(50, add), high = measure(20000, add);
  std::cout << name << ": " << low << " s with a limit of 50, and " << high << " s with 20,000\n";
  expect(is_about_as_fast(high, low), "a drop doesn't visit the entries that stay");
}

// The clicks leave entries that outlast the hops around them, so each drop is beside a gap.
static double seconds_among_frames(int count) {
  Page page("/a");
  page.set_limit(2);
  for (int i = 0; i < count; i++) embed(page, main_frame, std::to_string(i));
  return seconds_to_add(page, 60000, push_with_some_clicks);
}

static void is_as_fast_with_many_frames() {
  double few = seconds_among_frames(1), many = seconds_among_frames(10000);
  std::cout << "some clicks: " << few << " s with one frame, and " << many << " s with 10,000\n";
  expect(is_about_as_fast(many, few), "a drop doesn't visit the frames that haven't changed");
}

// Each drop is of the entry just before the one that Forward is going to.
static double seconds_to_lower_by_ones(int length) {
  Page page("/a");
  seconds_to_add(page, length, push_after_a_click);
  respond(page, page.link_clicked(main_frame, "/b"));
  respond(page, page.entry_picked(0));
  (void)page.entry_picked(page.length() - 1);
  double start = processor_seconds();
  for (int limit = length; limit >= 2; limit--) page.set_limit(limit);
  return processor_seconds() - start;
}

static void is_as_fast_far_ahead() {
  double near = 100 * seconds_to_lower_by_ones(200), far = seconds_to_lower_by_ones(20000);
  std::cout << "20,000 forward entries: " << near << " s by 200 at a time, and " << far << " s in one history\n";
  expect(is_about_as_fast(far, near), "a drop doesn't move the entries before it");
}

int main() {
  // These come first, since the peak never falls.
  stays_small("pushes after clicks", push_after_a_click);
  stays_small("hops", push_a_hop);
  stays_small("some clicks", push_with_some_clicks);
  stays_small("pages with frames", leave_a_page_with_frames);
  stays_small("hops in frames that come and go", push_in_a_passing_frame);

  is_as_fast_with_a_high_limit("hops", push_a_hop);
  is_as_fast_with_a_high_limit("pages with frames", leave_a_page_with_frames);
  is_as_fast_with_a_high_limit("hops after my pages", push_a_hop, seconds_when_half_mine);
  is_as_fast_with_a_high_limit("some clicks after my pages", push_with_some_clicks, seconds_when_half_mine);
  is_as_fast_with_many_frames();
  is_as_fast_far_ahead();
}
