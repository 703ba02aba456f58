# navhistory

Decides what each frame of a page should load when links, redirects, scripts and the back button
interrupt one another. It's a library for a browser engine in C++. The engine reports what happens to
a `Page`, which keeps one joint history for the frame tree, and each call returns instructions.
Fetching, rendering and scripts stay in the engine.

## Build it, and run the demo

    stet release navhistory.stet --lib c -o dist/c
    c++ -std=c++17 -fvisibility=hidden -isystem dist/c -Ihosts/cpp hosts/cpp/demo.cpp \
      dist/c/libnavhistory.a -pthread -o dist/demo
    dist/demo

[demo.cpp](hosts/cpp/demo.cpp) is a toy engine to start from, and [demo.txt](hosts/cpp/demo.txt) is
what it prints. `sh test/hosts.sh` runs the C++ tests. A smaller caller builds in the same way:

```cpp
#include <iostream>

#include "navhistory.hpp"

int main() {
  using namespace navhistory;
  Page page("https://example.com/");

  Ticket ticket{};
  for (const Instruction &next : page.link_clicked(main_frame, "https://example.com/news")) {
    if (next.kind == navhistory_Instruction_load) ticket = Ticket{next.load.ticket};
  }

  // The engine fetches that address, and shows the response only if it's told to.
  for (const Instruction &next : page.response_arrived(ticket)) {
    if (next.kind == navhistory_Instruction_commit) std::cout << view(next.commit.url) << "\n";
  }
}
```

## Reports and instructions

The generated `navhistory.h` documents each call, and `hosts/cpp/navhistory.hpp` wraps them.

| The engine reports | By calling |
|-|-|
| What the user did | `link_clicked`, `button_pressed` (Back or Forward), `entry_picked` (the history menu), `reload`, `scrolled`, `frame_used` (a click or a key) |
| What a script did after a click or a key | `script_navigated`, `state_pushed`, `reload`, `go` |
| What a script did unprompted | `script_navigated_unprompted`, `state_pushed_unprompted`, `reload_unprompted`, `go_unprompted` |
| What else a document did | `frame_created`, `frame_removed`, `state_replaced`, `set_asks_before_leaving` |
| How a ticket turned out | `redirected`, `response_arrived`, `error_page_arrived`, `load_failed`, `answered` |

| Instruction | The engine should |
|-|-|
| `load` | Fetch an address for a frame, and report on the ticket. Hold the response. |
| `commit` | Show that response. Nothing else may replace a frame's document. |
| `abort` | Give up a ticket. A late report on it is harmless. |
| `ask_before_leaving` | Ask whether these frames' documents may be left, and report one answer. It can come before a load, or while a response is held. |
| `change_address` | Keep the document, and give it another address and state. |
| `restore_scroll` | Scroll a frame to where it was. |

`length`, `position` and `entry` read the history. A call that makes no sense, such as one about a
frame that has gone, returns a problem and changes nothing. So does an unprompted one that would end a
navigation of the user's, or go forward: its problem is `overrules_user`.

`button_target` says which entry a button would lead to, or that it should be grayed out. The buttons
skip the entries that are the same as the one they count from, and the hops. An entry is a hop if the
next one was added unprompted, by a frame that the user hadn't used. `go` and `entry_picked` count every
entry.

The engine has to:
- carry out a reply's instructions in order, and queue any reports that they cause until it's done;
- report nothing from a document that has been replaced, since its frame keeps the same id;
- report every load that it gives up, as when Stop is pressed, by `load_failed`;
- report what a script or a refresh header does by an `_unprompted` call, if no click or key led to
  it. Otherwise it counts as the user's, and a page could overrule them or trap Back;
- report each click or key by `frame_used`, for the frame that got it, or else the buttons skip a page
  that the user read before it moved on by itself;
- report the Back and Forward buttons by `button_pressed`, since `go` stops at hops;
- report a pick from the history menu by `entry_picked`, with the entry's number, since `go` counts from
  the entry that the page is on its way to, which may not be `position`;
- report an error page by `error_page_arrived`, or else it counts as the document that it stands in
  for;
- use a `Page` from one thread at a time.

[NOTES.md](NOTES.md) says who wins each kind of race, and where this differs from today's browsers.

## Naming frames

A frame's *source* is the address that it was created with, whatever redirects and navigations follow.
After a reload or a return, a frame gets its history back only if its name and its source are both as
before, byte for byte. If the source differs, the old frame is forgotten in every entry, as a removed
one is, and the new one loads its source, with no state or scroll position. So a frame whose source
changes with every load, as when it has a token or a time in it, is never restored.

A name has to differ from those of the other frames in its document, and be the same each time that the
document is loaded. Use the frame's `name` attribute, followed by the lowest number that makes it unique
in that document. Frames with no name, or the same one, are then told apart by their order. If that
shifts, they lose their history, but never get that of a frame with another source.

Don't make names from a counter that outlasts the document, or at random. The history keeps a frame that
isn't created again for as long as it keeps its document, so new names on each reload take memory under
any limit: 100,000 reloads, each with one such frame and 2 KB of state, take about 250 MB. Some widgets
choose random `name` attributes. To rule that out, name frames by the number alone, and accept that fewer
are restored when the markup changes.

## Limiting the history

A page keeps every entry until the engine calls `page.set_limit(50)`, which it can do again at any time,
as when memory runs short. A limit below 2 is turned down with `limit_too_low`. The call returns no
instructions, and whatever is under way goes on.

Entries are dropped as soon as a lower limit is set, and as a new entry is added, once the forward ones
have gone. Just enough go for the rest to fit, in this order:

1. The hops before the current entry, oldest first.
2. The other entries before it, oldest first.
3. The forward entries, furthest first.

So however many hops a page adds, they only push out other hops.

The current entry is never dropped, and nor is one that Back or Forward is on its way to. Those that
remain keep their order and are numbered from 0 again, so ask afresh for `length`, `position`, `entry`
and `button_target`. Raising the limit brings nothing back.

What the dropped entries held goes back to `malloc`, mostly at once. If they go from the middle, the first
and last visits of their frames can wait for a sweep. A drop starts one when the entries dropped and the
frames added since the last come to about a quarter of all that the history keeps. So what waits stays in
proportion to that, and on average a drop takes no longer as a session goes on.

## What's proved

These hold for every call that returns, after any earlier reports. A *visit* is a frame's stay at one
address, with its state and scroll position, and several entries can share one. A frame is *empty* until
its *first load* commits. A *late question* is an `ask_before_leaving` that comes while a response is held.

- **No stale page.** A ticket that has ended never counts again: a report on it changes nothing, and no
  reply commits it. A commit has the address that its ticket fetched, apart from the fragment.
  - A link, a `script_navigated` or a reload ends its frame's earlier ticket. Back or Forward ends every
    ticket but first loads.
  - A frame's tickets end when it or a frame above it is removed, or a frame above it commits.
  - An answer, a redirect or a failure ends the ticket that was waiting for it.
- **No needless reload.** Back or Forward loads only the frames whose documents differ between the two
  entries, and the empty ones whose addresses do. A redirect loads only its own frame.
- **No old future.** No forward entry is left once a link or a script commits a new document in place
  of another, jumps to a fragment or calls `pushState`. That's so after a question and any number of
  redirects.
- **No lost place.** A refusal, a failed load or a redirect leaves the history exactly as it was. So
  does starting a navigation that has to load or ask, and so does a response that has to wait for a
  question or for another frame's response.
- **No lost work.** No commit takes a document that wants to be asked, at any depth, unless the user
  said yes to that navigation. A first yes covers just the documents that were asked about. A yes to a
  late question covers all that the navigation takes, even documents that the question didn't name.
  - A link, a script, a reload, Back or Forward first asks exactly the documents that it would leave and
    that want to be asked, and loads nothing. A late question asks exactly those that still lack a yes.
  - No answer or redirect opens another question, and a navigation opens none after a late yes. A late
    question ends when its navigation does.
  - A no changes no document. It ends its own navigation and each one that would take a document that
    was asked about, and no other.
  - A document's wish to be asked lasts until it's withdrawn or the document goes.
- **No lost push.** A `pushState` of the user's ends every ticket of a reload in its frame. Apart from
  that, a `pushState` ends only a Back or Forward.
- **Back means back.** Back or Forward loads the entry's address in every frame whose document
  differs, and every empty one whose address does, unless a document above it differs too.
  - The page is at that entry once those frames have their responses, and any late question has a yes.
    It doesn't wait for the empty ones.
  - Each frame that commits then, or moves within its document, is told the address, state and scroll
    position that the history has, unless it was redirected elsewhere. A frame that's created again
    with the same name and source loads what the history has for it.
  - A scroll or a `replaceState` changes just the current visit. Creating a frame takes nothing from the
    history, apart from a frame with its name and another source.
- **No wrong frame.** A frame is only ever given the history of one that was created with the same source.
  Any other loads its own source, with no state or scroll position.
- **No stuck error page.** An error page is never given another address in place of a load. So Back or
  Forward to another visit of its frame loads, and so does a fragment link. A scroll, a created frame, a
  `pushState` or a `replaceState` from it is turned down, and it gives its visit no scroll position.
- **No overruling.** Nothing that a page does unprompted ends a navigation of the user's, short of
  removing its frame or one above it. A first load never counts as the user's, whoever began it.
  - No report on another navigation's ticket ends it either, apart from the user's own no.
  - No unprompted navigation is ever under way in or above a frame that has one of the user's.
  - A navigation keeps its owner through its questions and redirects.
- **No trap.** Once Back or Forward has arrived at an entry, the Back button never leads to that entry
  or a later one. That's so after any number of unprompted reports, presses of Back, answers, reports on
  tickets and changes of limit.
  - That Back still leads anywhere is only tested.
  - A new entry makes the one before it a hop just if it's unprompted and its frame didn't count as
    used. The earlier hops that stay are still hops.
  - A frame stops counting as used when it adds an entry or commits, or Back or Forward arrives. Using
    one frame doesn't count for another.
- **No misleading button.** `button_target` changes nothing. It names the nearest entry in its
  direction that's neither a hop nor the same as the one it counts from, or none if there isn't one. A
  press sets out for that entry, and is turned down just if there's none.
- **No misleading menu.** A pick sets out for that entry as the user's own navigation, whatever is under
  way. It does nothing if the page is already on its way there, or is there and on its way to no other.
- **No long history.** The history never has more entries than its limit, which only `set_limit`
  changes. That call and a new entry each drop just enough, in the order above, and never the current
  entry or one that Back or Forward is going to. This limits the number of entries, and not memory.
- **No crowding out.** A new entry that leaves a hop behind it never pushes out an entry that isn't a hop.
  It still removes the forward entries, as any new navigation does.
- **No harm from a drop.** `set_limit` changes no frame on screen and no ticket. After it or a new
  entry, each older entry that remains has the same frames, with the same addresses, states and scroll
  positions.
- **No half-done call.** A call that's turned down changes nothing, and each call is turned down
  exactly when one of the problems that `navhistory.h` lists applies to it.
- **No failed lookup.** Every frame, ticket, entry and visit that the library looks up exists, so
  freeing old entries never takes what a live frame needs. No index is out of range, and no arithmetic
  overflows, apart from counters that go up by one.

The claims about one call are in navhistory.stet, and those that follow a link, a question or the Back
button across several calls are in proved.stet.

## What's only tested

- That a replacement, a reload, a return or a removal leaves the rest of the history alone, and so
  that it still has the right visits at the end of a long session. Also what `entry` lists.
- That a Back or Forward finishes or asks when the frame that it waited for is removed, that no held
  response is left hanging, and that it moves no frame that it needn't.
- That a navigation's questions come to at most two over a whole session.
- That a frame goes only when it or one above it is removed, or one above it commits.
- That the engine is sent an `abort` for each ticket that the library ends, that a navigation leaves
  other frames' loads alone, and the order of the instructions in a reply.
- That a use lasts until one of the things that end it, and a hop until the next entry is removed,
  whatever other reports come between.
- What counts as a fragment link, or as the same address apart from its fragment, and which problem a
  call that's turned down returns.
- That the calls which share a function hand it their arguments unchanged, and do nothing more. Most of
  their claims are on that function. They're each `_unprompted` call and its plain one; `button_pressed`,
  `entry_picked` and `go`; and `response_arrived` and `error_page_arrived`.
- That every call returns.
- **No leak:** that removed and dropped entries are freed. Also that drops don't slow down.

Apart from the freeing, these and the rules above are compared with a plain model, over random
sessions with late and repeated reports, and reports about frames that have gone. Each reply has to
have the model's order for a frame and those above it. Frames that are side by side, and aborts in a
row, may come in any order. Those sessions also check, without the model, that no work or push is lost, no
error page is moved, no page aborts a ticket of the user's, and Back keeps landing on earlier entries.
The freeing is checked on random histories and by measuring memory, and the C++ wrapper is tested under
AddressSanitizer.

Checked at run time: that memory doesn't run out, and that those counters don't overflow, which would
take at least 2^56 calls. Either would abort the process.

`hosts/cpp/large.cpp` builds a million entries in 1,000 frames in about 3 s and 240 MB, nests frames
100,000 deep, and asks about them all. `growth.cpp` checks that reports take no longer after a long
history than after a short one. Most reports do scan the loads that are under way, and a removal
or a changed source scans the other frames of its document, so a session in which 10,000 frames load at
once takes about 1.6 s. A scroll copies its visit's state, which takes about 1 ms for 10 MB.

`limit.cpp` pushes 500,000 entries with 2 KB of state each under a limit of 50. Each takes about 0.5 µs
from first to last, and memory doesn't grow. It checks the same of hops and of pages with frames, and that
a limit of 20,000 is about as fast, even when hops go from its middle, as is a page with 10,000 frames.
Lowering the limit from 500,000 such entries to 50 takes 0.2 to 0.3 s, and leaves 120 KB of their 1.1 GB.
`nesting.cpp` adds 131,071 hops in frames nested 17 deep, with 2 KB for each visit. Under a limit of 50,
the page peaks at under 500 KB, wherever it is in the history.

Asking where Back leads takes about 25 ns, and the same after 100,000 hops as after 100, which
`growth.cpp` checks too. If the two entries have the same main visit, it looks through their frames for
one that differs, which takes up to 60 µs for 1,000 frames and 20 ms for 100,000. Entries that are the
same are skipped by a binary search, which does that at each step.
