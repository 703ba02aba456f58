# navhistory

This library decides what each frame of a page should load when links, redirects, scripts and the
Back button interrupt one another. It's written in Stet, for a browser engine in C++.

The engine makes one `Page` for each tab, and reports what happens to it. The `Page` keeps one joint
history for all the tab's frames, and replies to each report with instructions. Fetching, rendering
and scripts stay in the engine.

## A first example

When the library tells the engine to load an address, it gives that load a number, which is called a
*ticket*. The engine reports the response with the same ticket, and shows it only when it's told to
*commit* it. That's how a response which comes too late is ignored, as in
[example.cpp](hosts/cpp/example.cpp):

```cpp
// Clicks two links, and then presses Back.
#include <iostream>

#include "describe.hpp"

using namespace navhistory;

// Prints a reply, which a real engine would carry out. Returns the ticket of its last load.
static Ticket print(const char *event, const Reply &reply) {
  std::cout << event << "\n";
  Ticket ticket{};
  for (const Instruction &next : reply) {
    std::cout << "  " << describe(next) << "\n";
    if (next.kind == navhistory_Instruction_load) ticket = Ticket{next.load.ticket};
  }
  return ticket;
}

int main() {
  Page page("/home");
  Ticket slow = print("Click /slow.", page.link_clicked(main_frame, "/slow"));
  Ticket news = print("Click /news.", page.link_clicked(main_frame, "/news"));
  print("/slow arrives too late.", page.response_arrived(slow));
  print("/news arrives.", page.response_arrived(news));
  Ticket home = print("Press Back.", page.button_pressed(Page::Button::back));
  print("/home arrives.", page.response_arrived(home));
  std::cout << "History: " << describe(page) << "\n";
}
```

To build and run it, you need `stet` and a C++17 compiler. Run these commands in this folder. The first
one checks all the proofs, which takes a few minutes the first time.

```sh
stet release navhistory.stet --lib c -o dist/c
c++ -std=c++17 -fvisibility=hidden -isystem dist/c hosts/cpp/example.cpp \
  dist/c/libnavhistory.a -pthread -o dist/example
dist/example
```

It prints the lines below. The number after `load`, `abort` or `commit` is the ticket, frame 0 is the
main frame, and the brackets show where the page is in its history.

```text
Click /slow.
  load 1 frame 0 /slow
Click /news.
  abort 1
  load 2 frame 0 /news
/slow arrives too late.
/news arrives.
  commit 2 frame 0 /news
Press Back.
  load 3 frame 0 /home
/home arrives.
  commit 3 frame 0 /home
  scroll frame 0 to 0,0
History: [/home] /news
```

[demo.cpp](hosts/cpp/demo.cpp) is a toy engine to start from, with frames, redirects and scripts. It
builds in the same way, and [demo.txt](hosts/cpp/demo.txt) is what it prints.

## Words that the library uses

- A *frame* is the page itself, or a page that's embedded in another. Its *source* is the address that
  it was created with. It's *empty* until its *first load* commits.
- A *visit* is a frame's stay at one address, with its script's state and its scroll position.
- An *entry* is one step in the history, and has a visit for each of its frames. Several entries can
  share a visit.
- A *question* asks the user whether some documents may be left, and has a ticket as a load does. It's
  *late* if it comes while a response is waiting to commit.
- What a script does is *unprompted* if no click or key led to it. Otherwise it counts as the user's.
- A frame counts as *used* after a click or a key in it, until it adds an entry or gets another
  document, or a Back or Forward arrives.
- A *hop* is an entry that the page left by itself: the next one was added unprompted, by a frame that
  didn't count as used. The Back and Forward buttons skip hops.

## Using it in an engine

The generated `navhistory.h` documents each call, and `hosts/cpp/navhistory.hpp` wraps them for C++.

| The engine reports | By calling |
|-|-|
| What the user did | `link_clicked`, `button_pressed` (Back or Forward), `entry_picked` (the history menu), `reload`, `scrolled`, `frame_used` (a click or a key) |
| What a script did after a click or a key | `script_navigated`, `state_pushed`, `reload`, `go` |
| What a script did unprompted | `script_navigated_unprompted`, `state_pushed_unprompted`, `reload_unprompted`, `go_unprompted` |
| What else a document did | `frame_created`, `frame_removed`, `state_replaced`, `set_asks_before_leaving` |
| How a ticket turned out | `redirected`, `response_arrived`, `error_page_arrived`, `load_failed`, `answered` |

| Instruction | The engine should |
|-|-|
| `load` | Fetch an address for a frame, and report on the ticket. Hold the response. |
| `commit` | Show that response. Nothing else may replace a frame's document. |
| `abort` | Give up a ticket. A late report on it is harmless. |
| `ask_before_leaving` | Ask whether these frames' documents may be left, and report one answer. It can come before a load, or while a response is held. |
| `change_address` | Keep the document, and give it another address and state. |
| `restore_scroll` | Scroll a frame to where it was. |

`length`, `position` and `entry` read the history. `button_target` says which entry a button would lead
to, or that it should be grayed out. A call that makes no sense, such as one about a frame that has
gone, is *turned down*: it returns a problem and changes nothing.

The engine has to:
- carry out a reply's instructions in order, and queue any reports that they cause until it's done;
- report nothing from a document that has been replaced, since its frame keeps the same id;
- report every load that it gives up, as when Stop is pressed, by `load_failed`;
- report what a script or a refresh header does by an `_unprompted` call, if no click or key led to
  it. Otherwise it counts as the user's, and a page could overrule them or trap Back;
- report each click or key by `frame_used`, for the frame that got it, or else the buttons skip a page
  that the user read before it moved on by itself;
- report the Back and Forward buttons by `button_pressed`, since `go` stops at hops;
- report a pick from the history menu by `entry_picked`, with the entry's number, since `go` counts from
  the entry that the page is on its way to, which may not be `position`;
- report an error page by `error_page_arrived`, or else it counts as the document that it stands in
  for;
- use a `Page` from one thread at a time.

[NOTES.md](NOTES.md) says who wins each kind of race, and where this differs from today's browsers.

### Naming frames

After a reload or a return, a frame gets its history back only if its name and its source are both as
before, byte for byte. If the source differs, the old frame is forgotten in every entry, as a removed
one is, and the new one loads its source, with no state or scroll position. So a frame whose source
changes with every load, as when it has a token or a time in it, is never restored.

A name has to differ from those of the other frames in its document, and be the same each time that the
document is loaded. Use the frame's `name` attribute, followed by the lowest number that makes it unique
in that document. Frames with no name, or the same one, are then told apart by their order. If that
shifts, they lose their history, but never get that of a frame with another source.

Don't make names from a counter that outlasts the document, or at random. The history keeps a frame that
isn't created again for as long as it keeps its document, so new names on each reload take memory under
any limit. Some widgets choose random `name` attributes. To rule that out, name frames by the number
alone, and accept that fewer are restored when the markup changes.

### Limiting the history

A page keeps every entry until the engine calls `page.set_limit(50)`, which it can do again at any time,
as when memory runs short. A limit below 2 is turned down with `limit_too_low`. The call returns no
instructions, and whatever is under way goes on.

Entries are dropped as soon as a lower limit is set, and as a new entry is added, once the forward ones
have gone. Just enough go for the rest to fit, in this order:

1. The hops before the current entry, oldest first.
2. The other entries before it, oldest first.
3. The forward entries, furthest first.

The current entry is never dropped, and nor is one that Back or Forward is on its way to. Those that
remain keep their order and are numbered from 0 again, so ask afresh for `length`, `position`, `entry`
and `button_target`. Raising the limit brings nothing back.

What the dropped entries held goes back to `malloc`, mostly at once. A drop from the middle can leave
some of it for a later *sweep*. A drop starts one when about a quarter of what the history keeps has
come or gone since the last, so what waits stays in proportion to what's kept.

## What's proved

`stet prove --thorough` proves these rules for every call that returns, after any earlier reports.

- **No stale page.** A ticket that has ended never counts again, and no reply commits it. A ticket ends
  when its navigation is superseded or its frame goes. A commit has the address that its ticket fetched,
  apart from the fragment.
- **No needless reload.** Back or Forward loads only the frames whose documents differ between the two
  entries, and the empty ones whose addresses do.
- **No old future.** No forward entry is left once a link or a script commits a new document in place
  of another, jumps to a fragment or calls `pushState`.
- **No lost place.** A refusal, a failed load or a redirect leaves the history exactly as it was. So
  does a navigation that's still waiting for a response or an answer.
- **No lost work.** No commit takes a document that wants to be asked, unless the user's yes to that
  navigation covers it. A no ends every navigation that would take a document that was asked about.
- **Back means back.** Back or Forward arrives once it has its responses and any yes that it needs.
  Each frame that changes is told the address, state and scroll position that the history has, unless
  it was redirected. That the history still has the right visits after a long session is only tested.
- **No wrong frame.** A frame is only given the history of one that was created with the same source.
- **No stuck error page.** An error page is never given another address in place of a load.
- **No lost push.** A `pushState` of the user's ends any reload of its frame, which would overwrite it.
- **No overruling.** Nothing that a page does unprompted ends a navigation of the user's, short of
  removing its frame or one above it. A first load never counts as the user's.
- **No trap.** Once Back or Forward has arrived at an entry, and while the user only presses Back and
  answers questions, Back never leads to that entry or a later one. That it still leads anywhere is only
  tested.
- **No misleading button.** `button_target` names the nearest entry that the button doesn't skip, and a
  press sets out for that entry.
- **No misleading menu.** A pick sets out for its entry whatever is under way, unless the page is already
  going there, or is there and going to no other entry.
- **No long history.** The history never has more entries than its limit, and entries are dropped as
  described above. That their memory is freed is only tested.
- **No crowding out.** A new entry that leaves a hop behind it never pushes out an earlier entry that
  isn't a hop.
- **No harm from a drop.** `set_limit` changes no frame on screen and no ticket. After it or a new
  entry, each older entry that remains has the same frames and visits.
- **No half-done call.** A call that's turned down changes nothing, and each call is turned down
  exactly when one of the problems that `navhistory.h` lists applies to it.
- **No failed lookup.** Every frame, ticket, entry and visit that the library looks up exists. No index
  is out of range, and no arithmetic overflows, apart from counters that go up by one.

Two things are checked at run time instead, and either would abort the process. One is that memory
doesn't run out. The other is that those counters don't overflow, which would take at least 2^56 calls.

## What's only tested

`stet test --thorough --scripts` runs all the tests. They check the rules above again, and these too:

- A replacement, a reload, a return or a removal leaves the rest of the history alone, and `entry` lists
  the right frames.
- A Back or Forward goes on when the frame that it waited for is removed, leaves no response hanging,
  and moves no frame that it needn't.
- A navigation asks at most two questions over a whole session.
- A frame goes only when it or one above it is removed, or one above it commits.
- The engine is sent an `abort` for each ticket that the library ends, a navigation leaves other frames'
  loads alone, and a reply's instructions are in the right order.
- A frame counts as used, and an entry as a hop, for as long as NOTES.md says.
- Fragment links are recognized, and a call that's turned down returns the right problem.
- Calls that share a function, such as `reload` and `reload_unprompted`, hand it their arguments and do
  nothing more. Most of what's proved about them is proved of that function.
- Every call returns.
- **No leak.** Removed and dropped entries are freed, and calls don't slow down as a session goes on.

Most of these are compared with a plain model over random sessions, which include late and repeated
reports. The programs in hosts/cpp test the C++ wrapper under AddressSanitizer, and measure time and
memory. `sh test/hosts.sh` runs just those, and prints their measurements.

## Speed

A navigation takes about a microsecond, and a history of a million entries in 1,000 frames takes about
240 MB. Some calls do take longer on a very large page. Most reports scan the loads that are under way,
and a removal or a changed source scans the other frames of its document. `button_target` may look
through all of an entry's frames, and a scroll copies its visit's state.
