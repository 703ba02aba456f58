# Notes

## Open questions
None.

## Rules that must always hold
1. **No stale page.** A response to a navigation that was superseded never changes the page, and
   none is shown at an address that it wasn't fetched from, apart from the fragment.
2. **No needless reload.** Going back or forward reloads only the frames whose documents differ
   between the two entries. An empty frame also loads if its address differs by more than a fragment.
3. **No old future.** A new committed navigation removes all the forward entries, and they never
   come back.
4. **No lost place.** A departure that's refused or fails leaves the history exactly as it was.
5. **No lost work.** A document that wants to be asked when its replacement is ready is never left
   without a yes to that navigation, and no navigation asks more than twice. Once I choose to stay,
   nothing that was already under way takes the documents that I was asked about.
6. **Back means back.** Returning to an entry shows what each frame showed there, scrolled to where
   I left it, unless the page has since removed that frame or created it with another source.
7. **No half-done call.** A call that's turned down changes nothing.
8. **No failed lookup.** No order of reports can make the library look up something that has gone,
   which would abort the engine's process.
9. **No stuck error page.** An error page is never moved to another visit's address in place of a
   load.
10. **No overruling.** Nothing that a page does unprompted ends a navigation of mine, short of
    removing its frame.
11. **No trap.** If I only press the Back button and answer questions, each press that arrives lands
    on an earlier entry than the last did, whatever pages do unprompted.
12. **No misleading button.** Asking where a button leads changes nothing, and names the entry that a
    press then goes to.
13. **No long history.** The history never has more entries than its limit.
14. **No harm from a drop.** Dropping an entry changes no document on screen, and nothing that another
    entry shows.
15. **No leak.** What only a dropped entry needed is freed, so a page's memory doesn't grow with the
    entries that it has dropped, wherever they were and however its frames are nested. Nor do drops get
    slower as a session goes on.
16. **No wrong frame.** A frame never loads what the history kept for a frame with another source.
17. **No misleading menu.** A pick from the history menu goes to that entry, whatever is under way.
18. **No lost push.** A reload that was under way never overwrites an entry that I pushed in its frame.
19. **No crowding out.** A new entry that leaves a hop behind it never pushes out an entry that isn't a hop.

## Other rules
- `location.replace` removes the forward entries, like any new navigation. Browsers keep them.
- The frames of one Back or Forward commit together or not at all, so the engine holds each response
  until it's told to `commit` it. Browsers show each frame as it arrives.
- Back or Forward restarts an empty frame's load if the entry has another address for it, even in the
  same document. Otherwise the response for /item/2 would be shown as /item/1.
- A replacement or a redirected return changes every entry that shares the visit. So after two links
  in a frame, a link to the page's own address leaves three entries that are alike.
- A frame's first document adds no entry and keeps the forward ones, or else going back to a page
  with frames would lose them. It's in all the entries of the document that holds it. But a link that
  targets an empty frame is like any other link, and the entry before it keeps the frame's source.
- A first load that fails or is superseded isn't tried again by itself. So the frame stays empty if
  the link that superseded it fails, or is aborted by Back.
- A frame's loads go on until its parent's next document commits, since that may never happen.
- When Back or Forward arrives, it aborts the loads inside all the documents that it leaves before
  it moves or commits any frame.
- A removed frame is forgotten, so a later one with its name starts from its own source. The entries
  that it added remain, and may then show the same as their neighbors.
- Back or Forward aborts the navigations that are under way, apart from frames' first loads. A link
  in any frame aborts a Back or Forward. Going past either end, or by 0, interrupts nothing.
- If a return to an entry is redirected, the entry takes the new address, as a new document that has
  none of the old one's frames.
- A visit has one address, state and scroll position in all the entries that share it. So going back
  over one frame's link doesn't scroll the other frames.
- An entry that stays when the ones after it are dropped is a hop just if it was one, unless it's now the
  last. So a drop never gives Back a new place to stop.
- A navigation asks as it begins, before it loads anything. What it superseded stays aborted, even if
  the answer is no. A yes covers the documents that were asked about, for that navigation alone,
  through any redirects. A frame's next document isn't covered, even if it's a reload.
- If a response is ready to commit, and would take documents that want to be asked and aren't covered,
  it stays held while a late question asks about just those. Back or Forward asks when its last
  response has arrived. A yes covers all that the navigation takes, and a no aborts its responses.
- Any no also aborts every other navigation that would take a document that was asked about, even one
  that had a yes. The others go on. So my no to an unprompted navigation's question can end my own link.
- Whatever ends a navigation aborts its question. Otherwise a question waits for its answer, even if
  the documents that it's about have gone, or no longer want to be asked.
- While Back or Forward is leaving a document, a script's navigation or a reload in it is turned
  down, so that it can't trap its user. In a frame that's staying, either one aborts the traversal,
  unless it's unprompted and the traversal is mine. So my reload doesn't stop a page's own Back in a
  document that it's leaving, but a link or a button does.
- A link or a script that names the frame's current address replaces its visit, and adds no entry.
- A script's navigation in a frame that has no document yet is that frame's first load, even if
  the frame was being restored to another address.
- A reload or a `replaceState` isn't a new navigation, so it keeps the forward entries.
- If a script changes a frame's address during a reload, by more than its fragment, the reload puts
  back the address that it fetched, with no state. That's so even in an entry that an unprompted
  `pushState` added.
- A fragment link or a `pushState` commits at once, and asks nobody. The link aborts its frame's
  load. A `pushState` of mine aborts just a reload of its frame, whoever began that, with its question or
  held response, and an unprompted one leaves that too. During Back or Forward, `pushState` is like any
  script's navigation.
- An error page commits and enters the history as any response does. While it's showing, it's a
  different document from that of every other visit, so Back or Forward to another visit of its frame
  loads, and so does a fragment link. Going back over another frame's link leaves it alone, even
  if that frame is one of its visit's own, so that only the position moves.
- An error page gives its visit no scroll position, so a reload can still scroll to the fragment.
- A scroll, a created frame, a `pushState` or a `replaceState` from an error page is turned down, so a
  later load of that visit gets back its state, scroll position and frames. It may still navigate,
  reload or want to be asked.
- A script's navigation, a `pushState`, a reload or a `history.go` is unprompted if the engine says
  that no click or key of mine led to it. Otherwise it's mine, as is every link, button and pick. That
  holds through its questions and redirects. A frame's first load is nobody's, whoever began it.
- An unprompted report is turned down if it would end a navigation of mine, at once or by replacing a
  document above it. So is an unprompted `history.go` by a positive number, even during the page's own
  Back. Any other problem comes first.
- A navigation of mine that has to ask or load first aborts the unprompted ones in the frames above it.
- A frame that has a document, even an error page, counts as used from when the engine says so until it
  adds an entry or gets another document, or any Back or Forward arrives. A link doesn't imply a use,
  and using one frame doesn't end another's.
- An entry is a hop if the next one was added unprompted, by a frame that didn't count as used when
  that committed. It's a hop until a new navigation removes the next one, whatever replaces their visits.
- A button counts from the entry that the page is on its way to, or else the current one. It goes to
  the nearest entry in its direction that's neither a hop nor the same as that one, which means the same
  frames with the same visits. With nowhere to go, it's turned down as going past the end is.
- Going by a number counts every entry, and so do the length and the position.
- Addresses are compared byte by byte, so the engine has to resolve and normalize them.
