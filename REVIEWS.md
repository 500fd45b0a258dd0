# Reviews

## 2027-01-08, at b694c9a

Two bugs, both in the controls. None was found in the drums, in "hurry" or in the kept run.

### Bugs

**1. On a phone, a refused save hides all four paddling buttons while the canoe runs on.**

- *Input.* Fill the site's local storage, or block it. On a touch screen of 390 by 780, open
  `?flood=7`, push off, and tap Left twice after three seconds.
- *Right answer.* The canoe moves two lanes and misses the reef at 72 m, as it does when saves work.
  README.md says that the page goes on after a refused save, and it leaves out toasts because they'd
  cover these buttons.
- *What it did.* As the clock started, "Your changes couldn't be saved on this device" covered Left,
  Right, Wait and Hurry, and stayed. The taps and a hold of Wait did nothing, and the reef took a
  pot. Tapping Dismiss frees the buttons. It covers all four at 320 by 460 too, and Right and Wait
  at 568 by 280.

**2. A held key's repeats override a later hold of a button.**

- *Input.* On any river, hold ↑ so that it repeats, and then also hold the Wait button with the
  mouse. In a page test: `key_down("up")`, `hover("Wait")`, `pointer_down()`, `key_repeat("up")`.
- *Right answer.* The canoe waits. README.md had "The latest wins" as proved, and controls.stet says
  that a repeat doesn't start a hold.
- *What it did.* Wait lit up only until the next repeat, and then Hurry did. With Wait held for five
  seconds, the canoe went 32 m, against 5 m with no repeats. A hippo is sighted 36 m ahead.

### For the owner to decide

README.md names the first four as limits. Each was tried, and can hurt a player.

- **Obeying "hurry" can cost more than the crest would.** Hold Wait for 40 s on flood 1, reach 1,
  and then paddle as the careful paddler does, reacting in 1.5 s. She loses all five pots, though
  every message is marked good. If she ignores "hurry" by itself, she loses one. On flood 0, reach
  4, reacting in 0.5 s, she loses two to warnings that arrive after the rock. No jetty of the Flood
  warns of this. These are her bumps and crests after that wait, on the 1,000 reaches of floods 0 to
  199.

  | Reaction | Obeying | Ignoring | Reaches where obeying is worse |
  |-|-|-|-|
  | 0.5 s | 495 | 849 | 106 |
  | 1 s | 531 | 848 | 128 |
  | 1.5 s | 2,291 | 851 | 762 |

- **Zigzagging silences the drums.** On flood 7, a paddler who was always between two lanes heard
  nothing at all, and hit the sunken reef at 72 m.
- **A brief press of Wait doesn't switch it on,** so a screen reader that imitates a pointer can't
  wait for a hippo by that press. Only a mouse's click was tried.
- **After a refused save, a reload gives pots back.** A run with two pots came back with four.
- **The card for "hurry" says "Paddle hard until you're past."** That fits a crocodile, but there's
  nothing to pass when it's said of the crest, and SPEC.md gives each phrase one meaning.

### What was tried

- The rules, on 60,000 random trips down legs and reaches. No message was cut short or misread, and
  "hurry" was never wrong, late or said twice running. Twice, the crest caught a slow canoe 8 mm
  from the landing that had never been behind, which the ticket's rule allows.
- The careful paddler on 3,000 rivers of each leg, at four reactions. She broke nothing.
- The built page in Chromium, with keys, the mouse and touch sent through the browser. That took in
  the ticket's cases 3 and 4, flood 99999 to the sea by its captions with saves working and refused,
  and running out of honey. It also took in 16 odd links, a double click on Push off, Back to a page
  whose run had moved on, and screens from 320 by 460 to 1280 by 800.
- In page tests, a run that another tab replaces at a landing, and 600 random steps.
- The sound wasn't listened to, and the gate and slow/every_flood.stet weren't run.

## 2027-01-08, at 5d729a9

This looked where the review above didn't: at two fingers, display settings, the landing's map and
the real audio clock. It found two more bugs, both in the page. The code hasn't changed since that
review, so its two still stand.

### Bugs

**1. On a touch screen, Pause does nothing while another finger holds a paddling button.**

- *Input.* At 390 by 780, open `?flood=7`, push off, and hold Hurry for three seconds. Tap Pause
  with the other thumb, and then let go of Hurry.
- *Right answer.* The river and its clock stop, as they do if Hurry is let go first. The jetty says
  that a pause stops the clock, and the game is made for two thumbs, since one can steer while the
  other hurries.
- *What it did.* The tap reached the button, but there was no pause, then or once both fingers were
  up. The canoe drifted onto the reef at 72 m, and the run was saved with four pots. A tap on
  Captions is lost in the same way.

**2. With a high-contrast theme, the lessons show no beats.**

- *Input.* Turn on forced colors, as Windows' contrast themes do, and open any jetty. In Chromium's
  developer tools, that's "Emulate CSS media feature forced-colors".
- *Right answer.* Each card shows its phrase's high and low beats. They're what the jetty teaches,
  and a player who can't hear has no other way to learn them there.
- *What it did.* Every card had a blank where its beats should be, in a dark theme and in a light
  one. At the landing, the chosen message's beats were blank too, and the map's key lost its colors
  for good, stale and late. In the light theme, the chosen row's message was black on dark blue. On
  flood 7's river, the captions and the reminder could still be read.

### For the owner to decide

- **The map can trap a small phone's scrolling.** At 568 by 280, the landing's map opens zoomed in,
  and is taller than the screen. Once it filled the screen, 18 swipes up and down on it didn't move
  the page. A swipe in the 22 pixels at its side did. At 844 by 340 there's no trap.
- **Large text pushes Hurry off a phone's screen.** At 390 by 780, with the browser's font at 24
  pixels in place of 16, only 30 of its 106 pixels show. At 260 wide, which is that phone zoomed to
  150%, only 20 of 70 do. A font of 20 pixels fits. README.md promises only widths from 320, and
  doesn't mention the font.
- **A browser that's killed gives pots back,** as README.md warns. Killed ten seconds after a pot
  was lost and saved, it came back with five.

### What was tried

All of it was on the built page in Chromium, with emulated touch and display settings, and no real
phone or Windows. The rules and the sound's code were read again. Nothing was wrong in these.

- Dawn, river 0, on the real audio clock, with a pause, at full speed and with the processor six
  times slower. All 131 beats were scheduled in order, at least 0.2 seconds apart, and matched the
  landing's table.
- A double click or tap on "Start a new flood", at four sizes where Push off comes up under it. The
  kept run was safe.
- Choosing messages by the map, by a row and by quick clicks, sorting by five columns, and dragging
  the zoomed map.
- A tab that was frozen mid-reach while another lost a pot. It woke at the jetty with four.
- Dark mode at the landing, keys held through a landing, Enter held on Left, and the jetty's keys
  after a click on the background.

The sound wasn't listened to, and the gate and slow/every_flood.stet weren't run.
