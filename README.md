# navhistory

Decides what each frame of a page should load when links, redirects, scripts and the back button
interrupt one another. It's a library for a browser engine in C++. The engine reports what happens to
a `Page`, which keeps one joint history for the frame tree, and each call returns instructions.
Fetching, rendering and scripts stay in the engine.

## Build it, and run the demo

    stet release navhistory.stet --lib c -o dist/c
    c++ -std=c++17 -fvisibility=hidden -isystem dist/c -Ihosts/cpp hosts/cpp/demo.cpp \
      dist/c/libnavhistory.a -pthread -o dist/demo
    dist/demo

[demo.cpp](hosts/cpp/demo.cpp) is a toy engine to start from, and [demo.txt](hosts/cpp/demo.txt) is
what it prints. `sh test/hosts.sh` runs the C++ tests. A smaller caller builds in the same way:

```cpp
#include <iostream>

#include "navhistory.hpp"

int main() {
  using namespace navhistory;
  Page page("https://example.com/");

  Ticket ticket{};
  for (const Instruction &next : page.link_clicked(main_frame, "https://example.com/news")) {
    if (next.kind == navhistory_Instruction_load) ticket = Ticket{next.load.ticket};
  }

  // The engine fetches that address, and shows the response only if it's told to.
  for (const Instruction &next : page.response_arrived(ticket)) {
    if (next.kind == navhistory_Instruction_commit) std::cout << view(next.commit.url) << "\n";
  }
}
```

## Reports and instructions

The generated `navhistory.h` documents each call, and `hosts/cpp/navhistory.hpp` wraps them.

| The engine reports | By calling |
|-|-|
| What the user did | `link_clicked`, `go` (back or forward), `reload`, `scrolled` |
| What a document did | `frame_created`, `frame_removed`, `script_navigated`, `state_pushed`, `state_replaced`, `set_asks_before_leaving` |
| How a ticket turned out | `redirected`, `response_arrived`, `load_failed`, `answered` |

| Instruction | The engine should |
|-|-|
| `load` | Fetch an address for a frame, and report on the ticket. Hold the response. |
| `commit` | Show that response. Nothing else may replace a frame's document. |
| `abort` | Give up a ticket. A late report on it is harmless. |
| `ask_before_leaving` | Ask whether these frames' documents may be left, and report one answer. |
| `change_address` | Keep the document, and give it another address and state. |
| `restore_scroll` | Scroll a frame to where it was. |

`length`, `position` and `entry` read the history. A call that makes no sense, such as one about a
frame that has gone, returns a problem and changes nothing.

The engine has to:
- carry out a reply's instructions in order, and queue any reports that they cause until it's done;
- report nothing from a document that has been replaced, since its frame keeps the same id;
- report every load that it gives up, as when Stop is pressed, by `load_failed`;
- use a `Page` from one thread at a time.

[NOTES.md](NOTES.md) says who wins each kind of race, and where this differs from today's browsers.

## What's proved

These hold for every call that returns.
- **No stale page.** A link, a `script_navigated` or a reload ends its frame's earlier ticket, and
  Back or Forward ends every ticket but frames' first loads. A ticket that has ended never counts
  again, and a report on it changes nothing and returns no instruction. That a frame's tickets end
  when it's removed, or its parent commits, is only tested.
- **No needless reload.** Back or Forward starts loads only in frames whose documents differ between
  the two entries, whether at once, after its question or after a response. That it loads all of
  those, what it loads after a redirect or a frame's removal, and that the history has the right
  documents to compare, are only tested.
- **No old future.** No forward entry is left once a link or a script commits a new document in place
  of another, jumps to a fragment or calls `pushState`, and no frame keeps a visit from beyond the
  last entry. That the navigation is still recognized as new after a question or a redirect is only
  tested.
- **No lost place.** The history is exactly as it was after a refusal, a failed load or a redirect,
  after the start of a navigation that has to load or ask, and after one frame's response to Back or
  Forward while another's is still loading.
- No index is out of range, and no arithmetic overflows, apart from counters that go up by one.

## What's only tested

Who is asked before leaving, what a return restores (addresses, frames, state and scroll positions),
what counts as a fragment link, and the freeing of old entries. Apart from the freeing, these and the
rules above are compared with a plain model, over random sessions with late and repeated reports. The
C++ wrapper is tested under AddressSanitizer.

Checked at run time: that the frames, tickets and entries that the library itself has stored still
exist when it looks them up. If one didn't, or if memory ran out, the process would abort.

`hosts/cpp/large.cpp` builds a million entries in 1,000 frames in about 2.5 s and 130 MB, and nests
frames 100,000 deep. Most reports scan the loads that are under way, so a session in which 10,000
frames load at once takes about 2 s.
