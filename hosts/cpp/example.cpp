// Clicks two links, and then presses Back.
#include <iostream>

#include "describe.hpp"

using namespace navhistory;

// Prints a reply, which a real engine would carry out. Returns the ticket of its last load.
static Ticket print(const char *event, const Reply &reply) {
  std::cout << event << "\n";
  Ticket ticket{};
  for (const Instruction &next : reply) {
    std::cout << "  " << describe(next) << "\n";
    if (next.kind == navhistory_Instruction_load) ticket = Ticket{next.load.ticket};
  }
  return ticket;
}

int main() {
  Page page("/home");
  Ticket slow = print("Click /slow.", page.link_clicked(main_frame, "/slow"));
  Ticket news = print("Click /news.", page.link_clicked(main_frame, "/news"));
  print("/slow arrives too late.", page.response_arrived(slow));
  print("/news arrives.", page.response_arrived(news));
  Ticket home = print("Press Back.", page.button_pressed(Page::Button::back));
  print("/home arrives.", page.response_arrived(home));
  std::cout << "History: " << describe(page) << "\n";
}
