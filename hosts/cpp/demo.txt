Click a slow link, and then one that redirects.
  load 1 frame 0 /slow
  abort 1
  load 2 frame 0 /email
  load 3 frame 0 /mail
  commit 3 frame 0 /mail
  load 4 frame 1 /inbox
  commit 4 frame 1 /inbox
  history: /home [/mail+/inbox]
  buttons: Back to 0, Forward off
Scroll down the inbox, and open a draft in its frame.
  load 5 frame 1 /draft
  commit 5 frame 1 /draft
  history: /home /mail+/inbox [/mail+/draft]
  buttons: Back to 1, Forward off
Type in the draft, press Back, and choose to stay.
  ask 6 frames 1
  history: /home /mail+/inbox [/mail+/draft]
  buttons: Back to 1, Forward off
Press Back again, and choose to leave.
  ask 7 frames 1
  load 8 frame 1 /inbox
  commit 8 frame 1 /inbox
  scroll frame 1 to 0,640
  history: /home [/mail+/inbox] /mail+/draft
  buttons: Back to 0, Forward to 2
Click a broken link.
  load 9 frame 0 /broken
  history: /home [/mail+/inbox] /mail+/draft
  buttons: Back to 0, Forward to 2
Click a link that works.
  load 10 frame 0 /home
  commit 10 frame 0 /home
  history: /home /mail+/inbox [/home]
  buttons: Back to 1, Forward off
Click a link to a page that redirects by script, while a timer tries to reload.
  load 11 frame 0 /offer
  turned down
  commit 11 frame 0 /offer
  load 12 frame 0 /shop
  commit 12 frame 0 /shop
  history: /home /mail+/inbox /home /offer [/shop]
  buttons: Back to 2, Forward off
Press Back, which skips that page.
  load 13 frame 0 /home
  commit 13 frame 0 /home
  scroll frame 0 to 0,0
  history: /home /mail+/inbox [/home] /offer /shop
  buttons: Back to 1, Forward to 4
Press Forward, which skips it too.
  load 14 frame 0 /shop
  commit 14 frame 0 /shop
  scroll frame 0 to 0,0
  history: /home /mail+/inbox /home /offer [/shop]
  buttons: Back to 2, Forward off
