// Writes instructions and histories as text.
#pragma once

#include <sstream>
#include <string>

#include "navhistory.hpp"

// As in "load 2 frame 0 /news", where the first number is the ticket.
inline std::string describe(const navhistory::Instruction &instruction) {
  using navhistory::view;
  std::ostringstream out;
  switch (instruction.kind) {
    case navhistory_Instruction_load: {
      const auto &load = instruction.load;
      out << "load " << load.ticket << " frame " << load.frame << " " << view(load.url);
      break;
    }
    case navhistory_Instruction_ask_before_leaving: {
      const auto &question = instruction.ask_before_leaving;
      out << "ask " << question.ticket << " frames";
      for (size_t i = 0; i < question.frames.size; i++) out << " " << question.frames.data[i];
      break;
    }
    case navhistory_Instruction_abort:
      out << "abort " << instruction.abort;
      break;
    case navhistory_Instruction_commit: {
      const auto &commit = instruction.commit;
      out << "commit " << commit.ticket << " frame " << commit.frame << " " << view(commit.url);
      if (commit.state.size > 0) out << " with " << view(commit.state);
      break;
    }
    case navhistory_Instruction_change_address: {
      const auto &change = instruction.change_address;
      out << "move frame " << change.frame << " " << view(change.url);
      if (change.state.size > 0) out << " with " << view(change.state);
      break;
    }
    case navhistory_Instruction_restore_scroll: {
      const auto &scroll = instruction.restore_scroll;
      out << "scroll frame " << scroll.frame << " to " << scroll.to.x << "," << scroll.to.y;
      break;
    }
  }
  return out.str();
}

// As in "a [b+x] b+y", with each entry's frames, and the current entry in brackets.
inline std::string describe(const navhistory::Page &page) {
  std::string text;
  for (int64_t index = 0; index < page.length(); index++) {
    std::string urls;
    for (const auto &frame : page.entry(index)) {
      if (frame.parent.is_some) urls += "+";
      urls += navhistory::view(frame.url);
    }
    if (index > 0) text += " ";
    text += index == page.position() ? "[" + urls + "]" : urls;
  }
  return text;
}

// As in "Back to 0, Forward off".
inline std::string describe_buttons(const navhistory::Page &page) {
  using Button = navhistory::Page::Button;
  auto label = [&](Button button) {
    auto target = page.button_target(button);
    return target ? "to " + std::to_string(*target) : "off";
  };
  return "Back " + label(Button::back) + ", Forward " + label(Button::forward);
}
