# Notes

"I" am the browser's user. README.md explains the other words, and has the rules for naming frames and
limiting the history.

## Rules that must always hold
1. **No stale page.** A response to a navigation that was superseded never changes the page, and
   none is shown at an address that it wasn't fetched from, apart from the fragment.
2. **No needless reload.** Going back or forward reloads only the frames whose documents differ
   between the two entries. An empty frame also loads if its address differs by more than a fragment.
3. **No old future.** A new committed navigation removes all the forward entries, and they never
   come back.
4. **No lost place.** A departure that's refused or fails leaves the history exactly as it was.
5. **No lost work.** A document that wants to be asked when its replacement is ready is never left
   without a yes to that navigation, and no navigation asks more than twice. Once I choose to stay,
   nothing that was already under way takes the documents that I was asked about.
6. **Back means back.** Returning to an entry shows what each frame showed there, scrolled to where
   I left it, unless the page has since removed that frame or created it with another source.
7. **No half-done call.** A call that's turned down changes nothing.
8. **No failed lookup.** No order of reports can make the library look up something that has gone,
   which would abort the engine's process.
9. **No stuck error page.** An error page is never moved to another visit's address in place of a
   load.
10. **No overruling.** Nothing that a page does unprompted ends a navigation of mine, short of
    removing its frame.
11. **No trap.** If I only press the Back button and answer questions, each press that arrives lands
    on an earlier entry than the last did, whatever pages do unprompted.
12. **No misleading button.** Asking where a button leads changes nothing, and names the entry that a
    press then goes to.
13. **No long history.** The history never has more entries than its limit.
14. **No harm from a drop.** Dropping an entry changes no document on screen, and nothing that another
    entry shows.
15. **No leak.** What only a dropped entry needed is freed, so a page's memory doesn't grow with the
    entries that it has dropped, wherever they were and however its frames are nested. Nor do drops get
    slower as a session goes on.
16. **No wrong frame.** A frame never loads what the history kept for a frame with another source.
17. **No misleading menu.** A pick from the history menu goes to that entry, whatever is under way.
18. **No lost push.** A reload that was under way never overwrites an entry that I pushed in its frame.
19. **No crowding out.** A new entry that leaves a hop behind it never pushes out an entry that isn't a hop.

## Other rules

### Whose navigation it is
- Every link, button and pick is mine. So is a script's navigation, a `pushState`, a reload or a
  `history.go`, unless it's unprompted. A frame's first load is nobody's, whoever began it. A navigation
  keeps its owner through its questions and redirects.
- An unprompted report is turned down with `overrules_user` if it would end a navigation of mine, at once
  or by replacing a document above it. So is an unprompted `history.go` by a positive number, even during
  the page's own Back. Any other problem comes first.

### What interrupts what
- A link, a script's navigation or a reload aborts what its frame had under way. If it's mine, and has
  to ask or load first, it also aborts the unprompted navigations in the frames above.
- Back or Forward aborts every navigation, apart from first loads. Going past either end, or by 0,
  interrupts nothing.
- A link in any frame aborts a Back or Forward. So does a script's navigation, a `pushState` or a reload
  in a document that's staying. In one that's being left, those three are turned down with `being_left`,
  even if they're mine and the Back is the page's own.
- A `pushState` leaves its frame's load alone, except that mine aborts a reload, whoever began that.
- Removing a frame aborts the loads in and below it. The loads inside a document that's being left go on
  until its replacement commits, since that may never happen. When Back or Forward arrives, it aborts all
  of those before it moves or commits any frame.
- An answer, a redirect or a failure ends its ticket, and any next load has a new one.

### Questions
- A navigation asks as it begins, before it loads anything, about just the documents that it would leave
  and that want to be asked. What it superseded stays aborted, even if I say no. A fragment link or a
  `pushState` commits at once, and asks nobody.
- A yes covers the documents that were asked about, for that navigation alone, through any redirects. It
  doesn't cover a frame's next document, even after a reload. A wish to be asked ends with its document
  too, unless it's withdrawn first.
- If a response would take documents that want to be asked and aren't covered, it's held while a late
  question asks about just those. Back or Forward asks when its last response has arrived. A yes to that
  covers all that the navigation takes, even documents that it didn't name.
- A no aborts its navigation, and just those others that would take a document that was asked about, even
  if they had a yes. So my no to an unprompted navigation's question can end my own link.
- Whatever ends a navigation aborts its question and its held responses. Otherwise a question waits for
  its answer, even if its documents have gone, or no longer want to be asked.

### Entries and visits
- A visit has one address, state and scroll position in all the entries that share it, so a change to it
  changes them all. Going back over one frame's link doesn't scroll the other frames. And after two links
  in a frame, a link to the page's own address leaves three entries that are alike.
- `location.replace`, or a link or a script that names the frame's current address, replaces its visit and
  adds no entry. It still removes the forward entries, which browsers keep. A reload or a `replaceState`
  isn't a new navigation, so it keeps them.
- If a return to a visit is redirected, the visit takes the new address, as a new document that has none
  of the old one's frames.
- If a script changes a frame's address during a reload, by more than its fragment, the reload puts back
  the address that it fetched, with no state. That's so even in an entry that an unprompted `pushState`
  added.
- Addresses are compared byte by byte, so the engine has to resolve and normalize them.

### Frames
- A frame's first document adds no entry, keeps the forward ones, and is in all the entries of the
  document that holds it. A script's navigation in an empty frame is that frame's first load, even if it
  was being restored to another address. But a link that targets an empty frame is like any other link,
  and the entry before it keeps the frame's source.
- A first load that fails or is superseded isn't tried again by itself. So the frame stays empty if the
  link that superseded it fails, or is aborted by Back.
- A removed frame is forgotten, so a later one with its name starts from its own source. The entries that
  it added remain, and may then show the same as their neighbors.

### Back and Forward
- The frames of one Back or Forward commit together or not at all. Browsers show each as it arrives.
- It doesn't wait for an empty frame, but restarts that frame's load if the entry has another address for
  it, even in the same document.
- A button or a `go` counts from the entry that the page is on its way to, or else the current one, and
  picking that entry does nothing. `go`, a pick, the length and the position count every entry.
- A button goes to the nearest entry in its direction that's neither a hop nor the same as the one it
  counts from, which means the same frames with the same visits. With nowhere to go, it's turned down as
  going past the end is.

### Hops
- A frame that has a document counts as used from when the engine says so until it adds an entry or gets
  another document, or any Back or Forward arrives. A link doesn't imply a use, and using one frame
  neither counts for another nor ends its use.
- Whether an entry is a hop is settled as the next one commits. It stays one, whatever replaces their
  visits, until a new navigation removes the next one or drops leave it last. So a drop never gives Back
  a new place to stop.

### Error pages
- An error page commits and enters the history as any response does. It may navigate, reload, be used or
  want to be asked.
- It's a different document from that of every other visit, so Back or Forward to another visit of its
  frame loads, and so does a fragment link. Going back over another frame's link leaves it alone, even if
  that frame is one of its visit's own, so that only the position moves.
- It leaves its visit's state, scroll position and frames for a later load. So a scroll, a created frame,
  a `pushState` or a `replaceState` from it is turned down. A visit with no scroll position gets none, so
  a reload can still scroll to the fragment.
