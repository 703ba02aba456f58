# Reviews

Each review is of the commit that it names. Since then, bugs 1 to 3 have been fixed, along with the two slow
cases and these points for the owner: hops pushing out my entries, my `pushState` during a reload, a frame's
new source, and the history menu. README.md now says how to name frames.

## 2027-01-07, at 16f4a2d

I called the released library from C++, mostly to try the limit where it meets the older rules. Each
case below begins with a new page at /a, and every load commits unless it says otherwise.

### Bugs

**1. A page can gray out Back by filling the history with hops.**
- Input: the limit is 3. A link goes to /b, which holds f, at /f1. A link in f goes to /f2, and the page
  removes f, as it would a cookie dialog. The history is /a, /b, /b, and Back leads to /a. The page then
  creates a frame, sends it to another address unprompted, and removes it, as it would an ad.
- Right answer: Back still leads to /a, as it does with no limit. README.md says that "a page can't gray
  out Back by filling the history with hops", and all that the page added was a hop.
- What it did: the history is /b, /b, /b, and /a is gone for good. `button_target(back)` is none, and a
  press is turned down with `no_such_entry`.
- With a limit of 50 it takes 48 such ads. It also happens with no removal, if f stays and pushes 48
  entries unprompted, and the main frame then does an unprompted `location.replace` to /b.

**2. Memory can grow with the entries that were dropped: 650 MB under a limit of 50.** It takes a page
that's built to do this, but no click.
- Input: the limit is 50, and a link goes to /b. Then comes `fill(main_frame, 17)`, where
  `fill(parent, depth)` does nothing at depth 0, and otherwise:
  1. creates f in `parent`, at /one, gives it 2 KB by `state_replaced`, and calls `fill(f, depth - 1)`;
  2. sends f to /two by an unprompted push, gives it 2 KB again, and calls `fill(f, depth - 1)`.
- Right answer: about 300 KB at any depth, which is what it takes without the link to /b. The length is
  50, and no entry lists more than 18 frames. The ticket and rule 15 of NOTES.md say that "a page's
  memory doesn't grow with the entries that it has dropped". README.md allows that a frame's first and
  last visits can stay, but not that they pile up.
- What it did: it kept 5 KB for each entry that it dropped. By `mallinfo2`, that's 5 MB after 1,023
  entries (depth 10), 82 MB after 16,383 and 654 MB after 131,071. One more link of mine freed it.

### For the owner to decide

The documents name or imply each of these. I tried them, and each could hurt a user.
- **Hops push out my entries.** With a limit of 50 and 20 pages behind me, an ad that navigates 48 times
  leaves one of them. After one click on /b, 49 unprompted pushes leave none: Back goes to /b, and is
  then gray. This is the first open question in NOTES.md.
- **A lower limit keeps the target of a Back that never arrives.** At the end of /a to /e, I go by -4,
  the limit becomes 2, and I choose to stay. The history is /a, /e, and not /d, /e. If it's a page's own
  `history.go` to a hop, and that fails, Back is left gray. This is the second open question.
- **Frames that get new names on each reload pile up, whatever the limit.** Some widgets choose random
  names. After 100,000 reloads, each with one such frame and 2 KB of state, the only entry lists 100,001
  frames and takes 245 MB. An engine can avoid that by naming frames by their place in the markup.
- **An ad can remove my forward entries.** I go back two pages, a frame there does an unprompted
  `location.replace`, and both forward entries are gone.
- **A redirected return overwrites the entry.** If Back to /a is redirected to /login, every entry that
  shared that visit becomes /login, and loses its frames.
- **A script can undo a frame's restoring.** If I go back to a page whose frame was at /f2, and its
  script sends the new frame to /f1 before that loads, /f2 is gone from the history.
- **A yes to a late question covers documents that it didn't name.** A frame that begins wanting to be
  asked while the question is up is left unasked.
- **My no to a frame's unprompted navigation aborts my own link,** though I'd said yes to that.
- **A `pushState` during a reload is lost.** The history ends as /a, /a, without the pushed address.
- **A frame stays empty** if a link supersedes its first load and then fails.
- **Back can seem to do nothing on an error page.** After a link in a frame and a reload of the main
  frame that gives an error page, a press moves the position and returns no instruction.

### What else I tried, and found right

- 20,000 random sessions of 200 steps, with limits from 2 to 7, beside a page with no limit that got the
  same reports. Their replies were the same, the entries that stayed were unchanged and in order, the
  current entry matched a toy engine's screen, and no held response was left hanging.
- Two random sessions of 5 million steps, with frames up to three deep. Memory stayed under 200 KB.
- The ticket's case 7; lowering the limit from 500,000 entries at the start, middle and end, by ones,
  and during a Forward; hops in 10,000 frames; and dropping an entry whose frames are 100,000 deep. Each
  took under a second. Two unlikely cases were slow: lowering the limit by ones from 20,000 during a
  Forward across all of them (7 s), and 60,000 pushes in 10,000 frames under a limit of 2, with a click
  before every third (6 s, against 0.1 s under a limit of 50).
- Empty and null strings, NUL and invalid UTF-8, the least and greatest 64-bit numbers as a step, index,
  limit, frame, ticket and scroll position, four pages on four threads, and the demo.

## 2027-01-07, at 062516a

A second look, from C++, at what the review above left out: frames that a page makes and removes as it
goes, loads that keep failing, and the library as a guest in an engine. The code hasn't changed, so the
two bugs above are still open. Cases begin as they do above, and have no limit.

### Bugs

**3. Returning to an entry can load another entry's frame, if the page swaps its frame as it pushes.**
A single-page video site does that for each video.
- Input: /a holds `player`, at /embed/1. The page pushes /a2, removes `player`, and creates a new
  `player` at /embed/2, which stores the state `t=95` and is scrolled to 0,40. A link goes to /b. I
  press Back twice before the first press arrives, or go by -2. /a commits, and creates `player` with
  the source /embed/1.
- Right answer: it loads /embed/1, with no state. That's both what the frame showed in that entry and
  what the page now asks for. Rule 6 of NOTES.md says that "returning to an entry shows what each frame
  showed there". NOTES.md also says that a removed frame is forgotten, and that a new one is in all its
  document's entries. That explains what `entry` lists, but a forgotten frame should start from its source.
- What it did: it loads /embed/2, commits it with `t=95`, and scrolls it to 0,40. So the first video's
  page shows the second video, with no warning.
- It happens going forward too. A link goes to /v/1, which pushes /v/2 and swaps its player. I press
  Back, the page swaps the player back, and I press Back again. Going by 2 then shows /v/2 with /embed/1.

### For the owner to decide

The documents name or imply each of these. I tried them, and each could hurt a user.
- **A frame's new source is ignored after a reload or a return, however much later it's created.** I open
  a dialog whose frame is at /pay?order=1, follow a link, and come Back to the page without its dialog.
  When I open it for /pay?order=2, it loads /pay?order=1. That's so after a reload too, even in an entry
  that's been pushed since. And no reload picks up a frame's new source, as when its token has expired.
  This is the one that I'd change first.
- **Naming frames by their place, as the review above suggests, has its own harm.** /a holds /banner and
  /article, as 0 and 1. After a reload without the banner, the article's frame loads /banner. Naming them
  by their `name` attribute fails if two are alike, since the second gets `name_taken`. README.md's list
  of an engine's duties says nothing about names.
- **The history menu picks the wrong entry during a Back.** `go` counts from the entry that the page is on
  its way to, and no call returns that. At the end of /a to /d, while the page's own `history.go(-1)`
  loads, an engine that sends `go(1 - position())` for /b gets /a. Picking /a is turned down.
- **One ad that won't load blocks Back.** /b holds an ad, and I click to push /b2. The ad moves from /ad1
  to /ad2 unprompted. Back now needs /ad1, and if that always fails, as with a 204, no press ever leaves
  /b2. Only a second press before the failure, or the menu, gets past it.
- **Back does nothing over the links of a frame that wasn't created again.** After two links in a dialog's
  frame and a reload that doesn't reopen it, two presses return no instruction.
- **An ad can ask me again and again.** One that wants to be asked gets a new question for each
  unprompted reload, however often I say no, and though I never used it.
- **A page's `location.replace` can erase an entry that I made meanwhile.** While an unprompted one to /x
  loads, I click to push /mine, with a draft as its state. The history ends as /a, /x.
- **A frame's first load can land in another entry.** It's being restored to /x#2, and is redirected to
  /login. I go back to where it was at /x. /login then commits there, and /x is gone from the history.
- **Forward entries leave room behind that `set_limit` doesn't free.** After 300,000 pushes, a go to the
  start and a link, two entries hold 45 MB. Setting a limit of 50 freed none of it, but 200 more links did.

### What else I tried, and found right

- 30,000 random sessions of 300 steps, half of them under a limit, through a toy engine that remembers
  what its screen showed in each entry. They had nested frames, questions, redirects, failures and late
  responses, and no replacements or error pages. Each return had the right addresses and scroll
  positions, once I left out `pushState` during a reload, which is listed above. When the pages also
  swapped their frames as they pushed, as in bug 3, 1,864 of 2,000 sessions showed a wrong address.
- Memory stayed flat over 300,000 ads that came and went, or rotated with frames inside them, and after
  10 MB states were replaced by small ones. 100,000 pages took 1 KB each, and gave it back.
- A page on a 16 KB stack with frames 20,000 deep, one handed through 5,000 threads, and one after `fork`.
- Back through 300,000 entries, Back in 10,000 frames at once, and 20,000 long names that begin alike, each
  in under a second. During that Back in 10,000 frames, each `pushState` that's turned down takes 0.7 ms.
- The generated `navhistory.h` lists six of `Page`'s claims as "not proved", among them "No half-done
  call". That label seems to be the toolchain's slip: when I made `frame_used` break two of them in a scratch
  copy, `stet prove` refused it.
