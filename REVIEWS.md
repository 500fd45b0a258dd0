# Reviews

## 2027-01-08, at b694c9a

Two bugs, both in the controls. None was found in the drums, in "hurry" or in the kept run.

### Bugs

**1. On a phone, a refused save hides all four paddling buttons while the canoe runs on.**

- *Input.* Fill the site's local storage, or block it. On a touch screen of 390 by 780, open
  `?flood=7`, push off, and tap Left twice after three seconds.
- *Right answer.* The canoe moves two lanes and misses the reef at 72 m, as it does when saves work.
  README.md says that the page goes on after a refused save, and it leaves out toasts because they'd
  cover these buttons.
- *What it did.* As the clock started, "Your changes couldn't be saved on this device" covered Left,
  Right, Wait and Hurry, and stayed. The taps and a hold of Wait did nothing, and the reef took a
  pot. Tapping Dismiss frees the buttons. It covers all four at 320 by 460 too, and Right and Wait
  at 568 by 280.

**2. A held key's repeats override a later hold of a button.**

- *Input.* On any river, hold ↑ so that it repeats, and then also hold the Wait button with the
  mouse. In a page test: `key_down("up")`, `hover("Wait")`, `pointer_down()`, `key_repeat("up")`.
- *Right answer.* The canoe waits. README.md had "The latest wins" as proved, and controls.stet says
  that a repeat doesn't start a hold.
- *What it did.* Wait lit up only until the next repeat, and then Hurry did. With Wait held for five
  seconds, the canoe went 32 m, against 5 m with no repeats. A hippo is sighted 36 m ahead.

### For the owner to decide

README.md names the first four as limits. Each was tried, and can hurt a player.

- **Obeying "hurry" can cost more than the crest would.** Hold Wait for 40 s on flood 1, reach 1,
  and then paddle as the careful paddler does, reacting in 1.5 s. She loses all five pots, though
  every message is marked good. If she ignores "hurry" by itself, she loses one. On flood 0, reach
  4, reacting in 0.5 s, she loses two to warnings that arrive after the rock. No jetty of the Flood
  warns of this. These are her bumps and crests after that wait, on the 1,000 reaches of floods 0 to
  199.

  | Reaction | Obeying | Ignoring | Reaches where obeying is worse |
  |-|-|-|-|
  | 0.5 s | 495 | 849 | 106 |
  | 1 s | 531 | 848 | 128 |
  | 1.5 s | 2,291 | 851 | 762 |

- **Zigzagging silences the drums.** On flood 7, a paddler who was always between two lanes heard
  nothing at all, and hit the sunken reef at 72 m.
- **A brief press of Wait doesn't switch it on,** so a screen reader that imitates a pointer can't
  wait for a hippo by that press. Only a mouse's click was tried.
- **After a refused save, a reload gives pots back.** A run with two pots came back with four.
- **The card for "hurry" says "Paddle hard until you're past."** That fits a crocodile, but there's
  nothing to pass when it's said of the crest, and SPEC.md gives each phrase one meaning.

### What was tried

- The rules, on 60,000 random trips down legs and reaches. No message was cut short or misread, and
  "hurry" was never wrong, late or said twice running. Twice, the crest caught a slow canoe 8 mm
  from the landing that had never been behind, which the ticket's rule allows.
- The careful paddler on 3,000 rivers of each leg, at four reactions. She broke nothing.
- The built page in Chromium, with keys, the mouse and touch sent through the browser. That took in
  the ticket's cases 3 and 4, flood 99999 to the sea by its captions with saves working and refused,
  and running out of honey. It also took in 16 odd links, a double click on Push off, Back to a page
  whose run had moved on, and screens from 320 by 460 to 1280 by 800.
- In page tests, a run that another tab replaces at a landing, and 600 random steps.
- The sound wasn't listened to, and the gate and slow/every_flood.stet weren't run.
