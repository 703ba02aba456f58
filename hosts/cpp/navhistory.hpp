// C++17 owners for the library's C interface. navhistory.h documents each call.
#pragma once

#include <optional>
#include <string_view>

#include "navhistory.h"

namespace navhistory {

// These are separate types, so that swapping a frame and a ticket doesn't compile.
enum class Frame : int64_t {};
enum class Ticket : int64_t {};

inline constexpr Frame main_frame{navhistory_main_frame};

enum class Handling : navhistory_Handling {
  push = navhistory_Handling_push,
  replace = navhistory_Handling_replace,
};

using Instruction = navhistory_Instruction;
using Problem = navhistory_Problem;

// Views an address, a name or a state in a reply, for as long as that reply lives.
inline std::string_view view(const navhistory_U8List &bytes) {
  return {reinterpret_cast<const char *>(bytes.data), bytes.size};
}

// The list that a call returned, which is empty if the call was turned down. It doesn't refer to the
// Page, so later calls leave it intact. But carry out a whole reply before reporting what it causes.
template <typename List>
class Result {
 public:
  explicit Result(List list) : list_(list) {}
  explicit Result(Problem problem) : problem_(problem) {}
  Result(const Result &) = delete;
  Result &operator=(const Result &) = delete;
  ~Result() {
    if (!problem_) drop(&list_);
  }

  std::optional<Problem> problem() const { return problem_; }
  const auto *begin() const { return list_.data; }
  const auto *end() const { return list_.data + list_.size; }

 private:
  static void drop(navhistory_InstructionList *list) { navhistory_drop_InstructionList(list); }
  static void drop(navhistory_EntryFrameList *list) { navhistory_drop_EntryFrameList(list); }

  List list_{};
  std::optional<Problem> problem_;
};

using Reply = Result<navhistory_InstructionList>;
using Entry = Result<navhistory_EntryFrameList>;

// `frame` means nothing if the reply has a problem.
struct NewFrame {
  Frame frame;
  Reply reply;
};

// One tab. Use it from one thread at a time.
class Page {
 public:
  // It's nested, since an engine that uses this namespace may have a Button of its own.
  enum class Button : navhistory_Button {
    back = navhistory_Button_back,
    forward = navhistory_Button_forward,
  };

  explicit Page(std::string_view url) { navhistory_Page_new(bytes(url), &page_); }
  Page(const Page &) = delete;
  Page &operator=(const Page &) = delete;
  ~Page() { navhistory_drop_Page(&page_); }

  int64_t length() const { return navhistory_Page_length(&page_); }
  int64_t position() const { return navhistory_Page_position(&page_); }

  Entry entry(int64_t index) const {
    auto result = navhistory_Page_entry(&page_, index);
    if (result.kind == navhistory_EntryFrameListOrProblem_failed) return Entry(result.failed);
    return Entry(result.ok);
  }

  std::optional<int64_t> button_target(Button button) const {
    auto target = navhistory_Page_button_target(&page_, navhistory_Button(button));
    if (!target.is_some) return std::nullopt;
    return target.value;
  }

  std::optional<Problem> set_limit(int64_t limit) {
    return problem(navhistory_Page_set_limit(&page_, limit));
  }

  [[nodiscard]] NewFrame frame_created(Frame parent, std::string_view name, std::string_view url) {
    auto result = navhistory_Page_frame_created(&page_, int64_t(parent), bytes(name), bytes(url));
    if (result.kind == navhistory_NewFrameOrProblem_failed) return {Frame{-1}, Reply(result.failed)};
    return {Frame{result.ok.frame}, Reply(result.ok.instructions)};
  }

  [[nodiscard]] Reply frame_removed(Frame frame) {
    return reply(navhistory_Page_frame_removed(&page_, int64_t(frame)));
  }

  std::optional<Problem> scrolled(Frame frame, int64_t x, int64_t y) {
    navhistory_Scroll to{};
    to.x = x;
    to.y = y;
    return problem(navhistory_Page_scrolled(&page_, int64_t(frame), &to));
  }

  std::optional<Problem> set_asks_before_leaving(Frame frame, bool asks) {
    return problem(navhistory_Page_set_asks_before_leaving(&page_, int64_t(frame), asks));
  }

  std::optional<Problem> frame_used(Frame frame) {
    return problem(navhistory_Page_frame_used(&page_, int64_t(frame)));
  }

  [[nodiscard]] Reply link_clicked(Frame frame, std::string_view url) {
    return reply(navhistory_Page_link_clicked(&page_, int64_t(frame), bytes(url)));
  }

  [[nodiscard]] Reply script_navigated(Frame frame, std::string_view url, Handling handling) {
    auto how = navhistory_Handling(handling);
    return reply(navhistory_Page_script_navigated(&page_, int64_t(frame), bytes(url), how));
  }

  [[nodiscard]] Reply script_navigated_unprompted(Frame frame, std::string_view url, Handling handling) {
    auto how = navhistory_Handling(handling);
    return reply(navhistory_Page_script_navigated_unprompted(&page_, int64_t(frame), bytes(url), how));
  }

  [[nodiscard]] Reply state_pushed(Frame frame, std::string_view url, std::string_view state) {
    return reply(navhistory_Page_state_pushed(&page_, int64_t(frame), bytes(url), bytes(state)));
  }

  [[nodiscard]] Reply state_pushed_unprompted(Frame frame, std::string_view url, std::string_view state) {
    return reply(navhistory_Page_state_pushed_unprompted(&page_, int64_t(frame), bytes(url), bytes(state)));
  }

  std::optional<Problem> state_replaced(Frame frame, std::string_view url, std::string_view state) {
    return problem(navhistory_Page_state_replaced(&page_, int64_t(frame), bytes(url), bytes(state)));
  }

  [[nodiscard]] Reply reload(Frame frame) {
    return reply(navhistory_Page_reload(&page_, int64_t(frame)));
  }

  [[nodiscard]] Reply reload_unprompted(Frame frame) {
    return reply(navhistory_Page_reload_unprompted(&page_, int64_t(frame)));
  }

  [[nodiscard]] Reply go(int64_t delta) { return reply(navhistory_Page_go(&page_, delta)); }

  [[nodiscard]] Reply go_unprompted(int64_t delta) {
    return reply(navhistory_Page_go_unprompted(&page_, delta));
  }

  [[nodiscard]] Reply button_pressed(Button button) {
    return reply(navhistory_Page_button_pressed(&page_, navhistory_Button(button)));
  }

  [[nodiscard]] Reply entry_picked(int64_t index) { return reply(navhistory_Page_entry_picked(&page_, index)); }

  [[nodiscard]] Reply answered(Ticket ticket, bool may_leave) {
    return Reply(navhistory_Page_answered(&page_, int64_t(ticket), may_leave));
  }

  [[nodiscard]] Reply redirected(Ticket ticket, std::string_view url) {
    return Reply(navhistory_Page_redirected(&page_, int64_t(ticket), bytes(url)));
  }

  [[nodiscard]] Reply response_arrived(Ticket ticket) {
    return Reply(navhistory_Page_response_arrived(&page_, int64_t(ticket)));
  }

  [[nodiscard]] Reply error_page_arrived(Ticket ticket) {
    return Reply(navhistory_Page_error_page_arrived(&page_, int64_t(ticket)));
  }

  [[nodiscard]] Reply load_failed(Ticket ticket) {
    return Reply(navhistory_Page_load_failed(&page_, int64_t(ticket)));
  }

 private:
  static navhistory_Bytes bytes(std::string_view text) {
    return {reinterpret_cast<const uint8_t *>(text.data()), text.size()};
  }

  static Reply reply(navhistory_InstructionListOrProblem result) {
    if (result.kind == navhistory_InstructionListOrProblem_failed) return Reply(result.failed);
    return Reply(result.ok);
  }

  static std::optional<Problem> problem(navhistory_NothingOrProblem result) {
    if (result.kind == navhistory_NothingOrProblem_failed) return result.failed;
    return std::nullopt;
  }

  navhistory_Page page_;
};

}  // namespace navhistory
