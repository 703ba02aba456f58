// Checks that a page holds no more memory for the entries that it has dropped, however its frames nest.
#ifdef __APPLE__
#include <malloc/malloc.h>
#else
#include <malloc.h>
#endif

#include <algorithm>
#include <iostream>
#include <string>

#include "testing.hpp"

using namespace navhistory;
using namespace navhistory::testing;

static long allocated_kb() {
#ifdef __APPLE__
  return mstats().bytes_used / 1024;
#else
  auto info = mallinfo2();
  return (info.uordblks + info.hblkhd) / 1024;
#endif
}

struct Session {
  const std::string state = std::string(2048, 's');
  const long start_kb = allocated_kb();
  long peak_kb = 0;
  Page page{"/a"};

  void measure() { peak_kb = std::max(peak_kb, allocated_kb() - start_kb); }

  // Adds 2^depth - 1 entries, none of which has more than `depth` frames below this one.
  void fill(Frame parent, int depth) {
    if (depth == 0) return;
    Frame frame = embed(page, parent, "f");
    measure();
    page.state_replaced(frame, "/one", state);
    fill(frame, depth - 1);
    respond(page, page.script_navigated_unprompted(frame, "/two", Handling::push));
    measure();
    page.state_replaced(frame, "/two", state);
    fill(frame, depth - 1);
  }
};

// The hops are dropped from just after the entries that these links leave.
static void stays_small_after(int links) {
  Session session;
  Page &page = session.page;
  page.set_limit(50);
  for (int i = 0; i < links; i++) {
    respond(page, page.link_clicked(main_frame, i % 2 ? "/a" : "/b"));
    session.measure();
  }
  session.fill(main_frame, 17);
  std::cout << "nested frames after " << links << " links: at most " << session.peak_kb << " KB\n";
  expect(page.length() == 50, "the history is full");
  expect(view(page.entry(0).begin()->url) == "/a", "it begins at /a");
  expect(session.peak_kb < 640, "the page holds well under 1 MB throughout");
}

int main() {
  for (int links : {0, 1, 25, 49}) stays_small_after(links);
}
