// A toy engine that browses a made-up site, and prints what the library tells it to do.
#include <deque>
#include <iostream>
#include <map>

#include "describe.hpp"

using namespace navhistory;

struct Resource {
  std::string redirect;
  std::map<std::string, std::string> frames;  // Each frame's source, by its name.
  std::string script_goes_to = "";            // Where it sends its own frame, as soon as it's shown.
};

static const std::map<std::string, Resource> site = {
    {"/home", {}},
    {"/slow", {}},
    {"/email", {"/mail", {}}},
    {"/mail", {"", {{"pane", "/inbox"}}}},
    {"/inbox", {}},
    {"/draft", {}},
    {"/offer", {"", {}, "/shop"}},
    {"/shop", {}},
};

class Engine {
 public:
  Page page{"/home"};
  std::map<std::string, Frame> frames;  // The latest frame to have had each name.
  bool user_agrees_to_leave = false;

  // Carries out a whole reply before anything more is reported, by queueing the slow parts.
  void obey(const Reply &reply) {
    if (reply.problem()) std::cout << "  turned down\n";
    for (const Instruction &instruction : reply) {
      std::cout << "  " << describe(instruction) << "\n";
      switch (instruction.kind) {
        case navhistory_Instruction_load:
          fetches_.push_back({Ticket{instruction.load.ticket}, std::string(view(instruction.load.url))});
          break;
        case navhistory_Instruction_ask_before_leaving:
          questions_.push_back(Ticket{instruction.ask_before_leaving.ticket});
          break;
        case navhistory_Instruction_commit:
          to_parse_.push_back({Frame{instruction.commit.frame}, std::string(view(instruction.commit.url))});
          break;
        case navhistory_Instruction_abort:
          // A real engine would cancel the fetch. This one is always too late, so the response
          // still arrives, and the library ignores it.
          break;
        case navhistory_Instruction_change_address:
        case navhistory_Instruction_restore_scroll:
          break;  // There's nothing on a screen to update.
      }
    }
  }

  void run_until_idle() {
    while (true) {
      if (!to_parse_.empty()) {
        auto [frame, url] = pop(to_parse_);
        parse(frame, site.at(url));
      } else if (!questions_.empty()) {
        obey(page.answered(pop(questions_), user_agrees_to_leave));
      } else if (!fetches_.empty()) {
        auto [ticket, url] = pop(fetches_);
        finish_fetch(ticket, url);
      } else {
        break;
      }
    }
    std::cout << "  history: " << describe(page) << "\n";
    std::cout << "  buttons: " << describe_buttons(page) << "\n";
  }

 private:
  template <typename T>
  static T pop(std::deque<T> &queue) {
    T first = queue.front();
    queue.pop_front();
    return first;
  }

  void finish_fetch(Ticket ticket, const std::string &url) {
    auto found = site.find(url);
    if (found == site.end()) {
      obey(page.load_failed(ticket));
    } else if (!found->second.redirect.empty()) {
      obey(page.redirected(ticket, found->second.redirect));
    } else {
      obey(page.response_arrived(ticket));
    }
  }

  void parse(Frame parent, const Resource &document) {
    for (const auto &[name, source] : document.frames) {
      auto [frame, reply] = page.frame_created(parent, name, source);
      frames[name] = frame;
      obey(reply);
    }
    if (!document.script_goes_to.empty()) {
      obey(page.script_navigated_unprompted(parent, document.script_goes_to, Handling::push));
    }
  }

  std::deque<std::pair<Ticket, std::string>> fetches_;
  std::deque<Ticket> questions_;
  std::deque<std::pair<Frame, std::string>> to_parse_;
};

int main() {
  Engine engine;
  Page &page = engine.page;

  std::cout << "Click a slow link, and then one that redirects.\n";
  engine.obey(page.link_clicked(main_frame, "/slow"));
  engine.obey(page.link_clicked(main_frame, "/email"));
  engine.run_until_idle();

  std::cout << "Scroll down the inbox, and open a draft in its frame.\n";
  Frame pane = engine.frames.at("pane");
  page.scrolled(pane, 0, 640);
  engine.obey(page.link_clicked(pane, "/draft"));
  engine.run_until_idle();

  std::cout << "Type in the draft, press Back, and choose to stay.\n";
  page.frame_used(pane);
  page.set_asks_before_leaving(pane, true);
  engine.obey(page.button_pressed(Page::Button::back));
  engine.run_until_idle();

  std::cout << "Press Back again, and choose to leave.\n";
  engine.user_agrees_to_leave = true;
  engine.obey(page.button_pressed(Page::Button::back));
  engine.run_until_idle();

  std::cout << "Click a broken link.\n";
  engine.obey(page.link_clicked(main_frame, "/broken"));
  engine.run_until_idle();

  std::cout << "Click a link that works.\n";
  engine.obey(page.link_clicked(main_frame, "/home"));
  engine.run_until_idle();

  std::cout << "Click a link to a page that redirects by script, while a timer tries to reload.\n";
  engine.obey(page.link_clicked(main_frame, "/offer"));
  engine.obey(page.reload_unprompted(main_frame));
  engine.run_until_idle();

  std::cout << "Press Back, which skips that page.\n";
  engine.obey(page.button_pressed(Page::Button::back));
  engine.run_until_idle();

  std::cout << "Press Forward, which skips it too.\n";
  engine.obey(page.button_pressed(Page::Button::forward));
  engine.run_until_idle();
}
