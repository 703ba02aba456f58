// Runs sessions that are far larger than a real one, and prints how long each takes.
#include <chrono>
#include <iostream>
#include <string>
#include <vector>

#include "testing.hpp"

using namespace navhistory;
using namespace navhistory::testing;

static void long_history() {
  const int frame_count = 1000, link_count = 1000000;
  Page page("/");
  std::vector<Frame> frames;
  for (int i = 0; i < frame_count; i++) frames.push_back(embed(page, main_frame, std::to_string(i)));
  for (int i = 0; i < link_count; i++) {
    respond(page, page.link_clicked(frames[i % frame_count], "/" + std::to_string(i)));
  }
  expect(page.length() == link_count + 1, "each link adds an entry");
  for (int i = 0; i < 1000; i++) expect(respond(page, page.go(-1)) == 1, "Back loads one frame");
  expect(respond(page, page.go(-page.position())) == frame_count, "the start differs in all frames");
  respond(page, page.link_clicked(main_frame, "/elsewhere"));
  expect(page.length() == 2, "the forward entries are removed");
}

static void wide_page() {
  const int frame_count = 10000;
  Page page("/");
  std::vector<Frame> frames;
  for (int i = 0; i < frame_count; i++) {
    frames.push_back(page.frame_created(main_frame, std::to_string(i), "/first").frame);
  }
  for (Frame frame : frames) respond(page, page.link_clicked(frame, "/second"));
  expect(respond(page, page.go(-frame_count)) == frame_count, "every frame goes back");
  expect(page.position() == 0, "they all commit");
  for (Frame frame : frames) respond(page, page.frame_removed(frame));
}

static void deep_page() {
  const int depth = 100000;
  Page page("/");
  Frame frame = main_frame;
  for (int i = 0; i < depth; i++) frame = embed(page, frame, std::to_string(i));
  respond(page, page.link_clicked(frame, "/second"));
  expect(respond(page, page.go(-1)) == 1, "Back loads only the innermost frame");
  respond(page, page.script_navigated(main_frame, "/elsewhere", Handling::replace));
  Entry entry = page.entry(0);
  expect(page.length() == 1 && entry.end() - entry.begin() == 1, "the whole tree is gone");
}

// Returns the ticket of a reply's only instruction, which has to ask about this many frames.
static Ticket question(const Reply &reply, size_t frame_count) {
  expect(reply.end() - reply.begin() == 1, "there's one instruction");
  expect(reply.begin()->kind == navhistory_Instruction_ask_before_leaving, "it's a question");
  expect(reply.begin()->ask_before_leaving.frames.size == frame_count, "it's about the right frames");
  return Ticket{reply.begin()->ask_before_leaving.ticket};
}

static void unsaved_work_everywhere() {
  const int depth = 100000;
  Page page("/");
  std::vector<Frame> frames{main_frame};
  for (int i = 0; i < depth; i++) frames.push_back(embed(page, frames.back(), std::to_string(i)));
  for (int i = 1; i <= depth; i += 2) page.set_asks_before_leaving(frames[i], true);
  Reply load = page.answered(question(page.link_clicked(main_frame, "/slow"), depth / 2), true);
  for (int i = 2; i <= depth; i += 2) page.set_asks_before_leaving(frames[i], true);
  question(page.response_arrived(Ticket{load.begin()->load.ticket}), depth / 2);
  Reply aborts = page.answered(question(page.link_clicked(frames[1], "/other"), depth), false);
  expect(aborts.end() - aborts.begin() == 2, "a no aborts the slow link's response and its question");
}

static void a_million_hops() {
  Page page("/");
  respond(page, page.link_clicked(main_frame, "/trap"));
  std::vector<Frame> frames;
  for (int i = 0; i < 1000; i++) frames.push_back(embed(page, main_frame, std::to_string(i)));
  for (int i = 0; i < 1000000; i++) {
    respond(page, page.state_pushed_unprompted(frames[i % frames.size()], "/hop", ""));
    expect(page.button_target(Page::Button::back) == 0, "Back leads past them all");
  }
  expect(respond(page, page.button_pressed(Page::Button::back)) == 1, "Back loads the first page");
  expect(page.button_target(Page::Button::forward) == page.length() - 1, "Forward leads past them all");
}

static void my_link_at_the_bottom() {
  Page page("/");
  Frame frame = main_frame;
  for (int i = 0; i < 100000; i++) {
    page.frame_used(frame);
    frame = embed(page, frame, std::to_string(i));
  }
  expect(!page.reload_unprompted(main_frame).problem(), "the page may reload");
  Reply link = page.link_clicked(frame, "/second");
  expect(link.begin()->kind == navhistory_Instruction_abort, "my link aborts the reload");
  expect(page.reload_unprompted(main_frame).problem().has_value(), "the page has to wait");
  respond(page, link);
  expect(respond(page, page.button_pressed(Page::Button::back)) == 1, "Back loads the innermost frame");
}

static void lower_and_lower_limits() {
  Page page("/");
  std::vector<Frame> frames;
  for (int i = 0; i < 1000; i++) frames.push_back(embed(page, main_frame, std::to_string(i)));
  page.set_limit(500000);
  for (int i = 0; i < 1000000; i++) respond(page, page.state_pushed(frames[i % frames.size()], "/pushed", ""));
  respond(page, page.go(-400000));
  respond(page, page.link_clicked(main_frame, "/far"));
  for (int i = 0; i < 300000; i++) respond(page, page.state_pushed(main_frame, "/pushed", ""));
  respond(page, page.go(-350000));
  Reply forward = page.go(340000);
  for (int limit = 400000; limit > 350000; limit--) page.set_limit(limit);
  page.set_limit(100000);
  expect(page.length() == 100000 && page.position() == 0, "the earlier entries go first");
  expect(respond(page, forward) == 1 && page.position() == 99999, "Forward still arrives");
}

static void timed(const char *name, void (*session)()) {
  auto start = std::chrono::steady_clock::now();
  session();
  std::chrono::duration<double> taken = std::chrono::steady_clock::now() - start;
  std::cout << name << ": " << taken.count() << " s\n";
}

int main() {
  timed("a million entries in 1,000 frames", long_history);
  timed("10,000 frames that load at once", wide_page);
  timed("frames nested 100,000 deep", deep_page);
  timed("unsaved work in 100,000 frames", unsaved_work_everywhere);
  timed("a million hops in 1,000 frames", a_million_hops);
  timed("a link 100,000 frames below an unprompted reload", my_link_at_the_bottom);
  timed("lower and lower limits on a million entries", lower_and_lower_limits);
}
