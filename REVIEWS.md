# Reviews

## 2027-01-07, at 16f4a2d

I called the released library from C++, mostly to try the limit where it meets the older rules. Each
case below begins with a new page at /a, and every load commits unless it says otherwise.

### Bugs

**1. A page can gray out Back by filling the history with hops.**
- Input: the limit is 3. A link goes to /b, which holds f, at /f1. A link in f goes to /f2, and the page
  removes f, as it would a cookie dialog. The history is /a, /b, /b, and Back leads to /a. The page then
  creates a frame, sends it to another address unprompted, and removes it, as it would an ad.
- Right answer: Back still leads to /a, as it does with no limit. README.md says that "a page can't gray
  out Back by filling the history with hops", and all that the page added was a hop.
- What it did: the history is /b, /b, /b, and /a is gone for good. `button_target(back)` is none, and a
  press is turned down with `no_such_entry`.
- With a limit of 50 it takes 48 such ads. It also happens with no removal, if f stays and pushes 48
  entries unprompted, and the main frame then does an unprompted `location.replace` to /b.

**2. Memory can grow with the entries that were dropped: 650 MB under a limit of 50.** It takes a page
that's built to do this, but no click.
- Input: the limit is 50, and a link goes to /b. Then comes `fill(main_frame, 17)`, where
  `fill(parent, depth)` does nothing at depth 0, and otherwise:
  1. creates f in `parent`, at /one, gives it 2 KB by `state_replaced`, and calls `fill(f, depth - 1)`;
  2. sends f to /two by an unprompted push, gives it 2 KB again, and calls `fill(f, depth - 1)`.
- Right answer: about 300 KB at any depth, which is what it takes without the link to /b. The length is
  50, and no entry lists more than 18 frames. The ticket and rule 15 of NOTES.md say that "a page's
  memory doesn't grow with the entries that it has dropped". README.md allows that a frame's first and
  last visits can stay, but not that they pile up.
- What it did: it kept 5 KB for each entry that it dropped. By `mallinfo2`, that's 5 MB after 1,023
  entries (depth 10), 82 MB after 16,383 and 654 MB after 131,071. One more link of mine freed it.

### For the owner to decide

The documents name or imply each of these. I tried them, and each could hurt a user.
- **Hops push out my entries.** With a limit of 50 and 20 pages behind me, an ad that navigates 48 times
  leaves one of them. After one click on /b, 49 unprompted pushes leave none: Back goes to /b, and is
  then gray. This is the first open question in NOTES.md.
- **A lower limit keeps the target of a Back that never arrives.** At the end of /a to /e, I go by -4,
  the limit becomes 2, and I choose to stay. The history is /a, /e, and not /d, /e. If it's a page's own
  `history.go` to a hop, and that fails, Back is left gray. This is the second open question.
- **Frames that get new names on each reload pile up, whatever the limit.** Some widgets choose random
  names. After 100,000 reloads, each with one such frame and 2 KB of state, the only entry lists 100,001
  frames and takes 245 MB. An engine can avoid that by naming frames by their place in the markup.
- **An ad can remove my forward entries.** I go back two pages, a frame there does an unprompted
  `location.replace`, and both forward entries are gone.
- **A redirected return overwrites the entry.** If Back to /a is redirected to /login, every entry that
  shared that visit becomes /login, and loses its frames.
- **A script can undo a frame's restoring.** If I go back to a page whose frame was at /f2, and its
  script sends the new frame to /f1 before that loads, /f2 is gone from the history.
- **A yes to a late question covers documents that it didn't name.** A frame that begins wanting to be
  asked while the question is up is left unasked.
- **My no to a frame's unprompted navigation aborts my own link,** though I'd said yes to that.
- **A `pushState` during a reload is lost.** The history ends as /a, /a, without the pushed address.
- **A frame stays empty** if a link supersedes its first load and then fails.
- **Back can seem to do nothing on an error page.** After a link in a frame and a reload of the main
  frame that gives an error page, a press moves the position and returns no instruction.

### What else I tried, and found right

- 20,000 random sessions of 200 steps, with limits from 2 to 7, beside a page with no limit that got the
  same reports. Their replies were the same, the entries that stayed were unchanged and in order, the
  current entry matched a toy engine's screen, and no held response was left hanging.
- Two random sessions of 5 million steps, with frames up to three deep. Memory stayed under 200 KB.
- The ticket's case 7; lowering the limit from 500,000 entries at the start, middle and end, by ones,
  and during a Forward; hops in 10,000 frames; and dropping an entry whose frames are 100,000 deep. Each
  took under a second. Two unlikely cases were slow: lowering the limit by ones from 20,000 during a
  Forward across all of them (7 s), and 60,000 pushes in 10,000 frames under a limit of 2, with a click
  before every third (6 s, against 0.1 s under a limit of 50).
- Empty and null strings, NUL and invalid UTF-8, the least and greatest 64-bit numbers as a step, index,
  limit, frame, ticket and scroll position, four pages on four threads, and the demo.
