Click a slow link, and then one that redirects.
  load 1 frame 0 /slow
  abort 1
  load 2 frame 0 /email
  load 3 frame 0 /mail
  commit 3 frame 0 /mail
  load 4 frame 1 /inbox
  commit 4 frame 1 /inbox
  history: /home [/mail+/inbox]
Scroll down the inbox, and open a draft in its frame.
  load 5 frame 1 /draft
  commit 5 frame 1 /draft
  history: /home /mail+/inbox [/mail+/draft]
Type in the draft, press Back, and choose to stay.
  ask 6 frames 1
  history: /home /mail+/inbox [/mail+/draft]
Press Back again, and choose to leave.
  ask 7 frames 1
  load 8 frame 1 /inbox
  commit 8 frame 1 /inbox
  scroll frame 1 to 0,640
  history: /home [/mail+/inbox] /mail+/draft
Click a broken link.
  load 9 frame 0 /broken
  history: /home [/mail+/inbox] /mail+/draft
Click a link that works.
  load 10 frame 0 /home
  commit 10 frame 0 /home
  history: /home /mail+/inbox [/home]
