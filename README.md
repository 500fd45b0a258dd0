# The Drums Say Left

Paddle a canoe through river fog while drummers on the banks pass along news of where you were a
few moments ago. You carry five pots of honey down four legs of a river, from dawn to night, and
each bump breaks one. At each landing, a map pairs your route with everything the drums said. The
Flood is a longer run to the sea, where stale news costs honey.

It's a web page, written in Stet, and it synthesizes all of its sound. Stet's pages are
experimental, and this one has been tried only in Chromium.

    stet run --watch    # serves it at http://127.0.0.1:8080, with Node 22.15 or later
    stet test           # some of the tests need Chromium
    stet test --scripts # also plays the built page, and listens to it
    stet prove
    stet build slow/every_flood.stet && tmp/every_flood # paddles every flood, in a few minutes

## How to play

The jetty teaches each leg's phrases, and has two drums to try and a test for your ear.

| Phrase | Beats | Phrase | Beats |
|-|-|-|-|
| rock | high low high | crocodile | high low low high |
| left | low low | hurry | low high high high |
| right | high high | hippo | low high high low |
| clear | low high low | wait | high low low low |

Tap ← or → (or A or D) for one stroke, so "rock, left, left" means two taps. Hold ↑ or W to hurry,
and ↓ or S to wait. C switches captions, and P pauses or resumes. Each has a button too.

A key that types one of A to Z counts as that letter, and any other as the letter in its place on a
US keyboard, if there is one. Shift makes no difference to any key, and a press with Ctrl, Alt or
Meta belongs to the browser. Letting a key go ends its hold, whatever else is down. A Mac doesn't
tell the page of a key that's let go under ⌘, so letting go of ⌘ (or Meta) ends every key's hold.

Of the holds that are down, the one that began last sets the pace, unless a switch is on. A key's
repeat makes its hold no later. A key that's held through a pause counts again from its next repeat,
as the earliest hold.

The Wait and Hurry buttons are also switches. A click that comes with no press of a pointer or of
Space, such as Enter gives, switches that pace on, and another switches it off. Switching one on
switches the other off, and outranks a hold that's already under way. Starting any hold, pausing or
leaving the river switches both off. Letting go never switches anything on.

On the river and in the pause, a tap on a button acts once, whatever other fingers are down. So
fingers don't scroll or zoom the page there, unless it's zoomed in already, or the pause has to
scroll for large text.

A message starts at a lookout downstream, and is repeated from drum to drum until it reaches you.
She gives one call, a stroke on a bell, with its first beat, and her advice counts from where you
were then. Drummers who pass it on give none. The call is the same for every message and from any
distance, so it tells you only that you've been seen. Every jetty lets you hear it. Captions have
no word for it, since they show that first beat from any distance.

If the browser has no Web Audio, or refuses to set it up, the game runs silently. Pushing off with
captions off then shows a notice that says so.

Nothing that appears unasked on the river covers a button or a caption. So if the browser refuses a
save, the river doesn't say so. Each pause, jetty and landing does, until that has been saved.

With a high-contrast theme, the beats and the landing's chosen row take the theme's colors. The map
keeps its own, and so do the marks in its key.

Choosing a leg gives new rocks, and turning back to the jetty keeps them. The address names the
river, so a link gives a friend the same one. The browser remembers your best trip down each leg, by
pots and then by time.

At the landing, news is late if you had reached its hazard when it arrived. Otherwise it's stale if
a lookout would by then have said something else, as when a hippo has waded off. Choosing a message
brings its row into view without scrolling the page, and sorting the table keeps it there.

## The Flood

The Flood is five reaches, paddled in order with five pots for them all. The title screen offers
it, and so does night's landing. A flood has a number from 0 to 99999, which always gives the same
reaches, and `?flood=7` names it. Any other value opens the title screen.

- **The reaches** have five to nine hazards, with a crocodile or a hippo among them. Their rocks are
  under water, and show only once you've reached them. Some reefs have a current that moves you
  while the warning is on its way, and the next warning comes too late to put that right.
- **The crest.** A reach allows three seconds for each ten meters, rounded up, and a pause stops the
  clock. If the time runs out before you land, the crest takes one pot, once a reach. It doesn't
  move the canoe or disturb a message, and the map marks where it came.
- **Falling behind.** You're behind while the crest is still to come, and drifting the rest of the
  way at 4 meters a second would take longer than the time left. A lookout who sees that drums
  "hurry" by itself, but never twice running, and the drums then rest as they do after "clear". Once
  you've caught up, or the crest has come, "clear" follows. At the landing, "hurry" is good or
  stale, and never late. The first jetty mentions it, and only a flood's ear test has it.
- **Easing off.** "Hurry" means just "Paddle hard." Speed leaves less time to steer, so when it's
  said by itself, ease off at the lookout's next call. The first jetty gives that advice.
- **The end.** With no pots left you still paddle to the landing, and the run ends there. Landing
  reach 5 with a pot reaches the sea. The title screen shows your best ended run, by reaches landed
  with a pot, then by pots, and then by the time on those reaches.
- **Coming back.** The browser keeps one unfinished run, which the title screen offers, and a link
  to its flood continues. Turning back or reloading returns you to the reach's jetty with its clock
  reset, or ends the run if no pot is left. After a landing you come back to the next jetty. Another
  flood replaces the kept run only when you push off.

These were left open, and have been decided like this.

- "Once a reach" outlasts turning back. If the crest has had its pot, it doesn't come again on that
  reach, and the jetty says so. The map shows only the attempt that landed.
- A reach's time is that attempt's, rounded up, so it's over the time allowed only if you were late.
- Runs are ranked by the pots that they ended with, so those that fall short of the sea differ only
  in reaches and time. A run that's replaced hasn't ended, and doesn't count.
- If you lose your last pot and leave before the landing, that flood's link shows the run's end
  once, with no map.
- Tabs share the kept run. When one moves it on or replaces it, any other that's on that run goes
  where a reload would take it.
- A hazard in your path outranks the crest, since a lookout reports the most urgent hazard. So
  "hurry" takes the place only of "clear", and is said again after a warning if you're still behind,
  even after "crocodile, hurry".
- A "clear" that arrives once you've fallen behind is stale, since she'd by then have said "hurry".

Two simulated paddlers measure a reach, and each takes a fixed time to react. The **careful** one
drifts, unless the latest message says hurry or wait. She keeps to the lane that its advice leads to
from where she was at its call, and returns there after a current. The **literal** one paces alike,
but takes the strokes from wherever she is, and lets currents carry her. Reacting in one second, the
careful one hears a two-stroke message on every reach, and the literal one hits a rock on every
reach, and at least two from reach 3 on.

These must always hold.

- On every reach of every flood, the careful paddler loses no pot, whether she reacts at once or
  takes up to 1.5 seconds.
- Within a run, a lost pot never comes back.
- A lookout says "hurry" by itself only if you were behind at her call.
- A paddler who is never behind hears just what she would with no crest.

## Its limits

These are meant.

- **Far drums are faint,** and captions hide their tones beyond 40 meters. Louder drums would let
  far news be read at once, so that it wouldn't be stale.
- **A lookout waits for the canoe to hold a line,** so that her advice counts from one lane. A
  paddler who never stops zigzagging can hit a reef with no warning.
- **"Hurry" by itself isn't a promise of safe water.** It says only that no hazard was in your path
  and in her sight, and a canoe that hurries has less time to heed the next warning.
- **Easing off at the next call won't save every pot.** The crest may still come, and a slow paddler
  may still hit something. After waiting 40 seconds on each of the 250 reaches of floods 0 to 49,
  the careful paddler has 132 bumps and crests if she reacts in one second, or 58 if she eases off.
  At 1.5 seconds she has 551, or 212. Even then, 54 of the reaches cost her more than the one pot
  that the crest would.
- **A message doesn't allow for the canoe's speed.** It's passed to the drum that's nearer at that
  moment, so it can end at one that's no longer the nearest.
- **A screen reader which imitates a pointer's press gets only a brief hold** of Wait or Hurry.
  For up to half a second after a pointer or Space is let go, the next click is taken to be that
  press's own, unless it comes from Enter.
- **Large text or zoom can push paddling buttons off a phone's screen.**
- **On a small phone that's held sideways, the landing scrolls only by a swipe outside the map.**
- **While the page is zoomed in by a pinch,** a sliding thumb moves it, and other fingers' taps can
  be lost until that lifts. Otherwise there'd be no way to zoom out on the river.
- **A reload loses the map.** Only the best scores, the river and an unfinished run are kept.
- **A run is only as safe as the browser's storage.** If that refuses a save, the page goes on
  counting, but a reload goes back to the last save. A browser that's killed can lose a minute of
  saves.

## The rules it keeps

These are proved, for every call that returns. The files are in site/src/rules, apart from
cues.stet and turns.stet in site/src/sound.

- **Each phrase has one meaning, and none is the beginning of another.** No two phrases have the
  same beats or meaning, and any message reads back as it was meant, even with no pauses
  (phrases.stet).
- **A lookout sees the canoe where it is,** in the lane that it's nearest to. She sees just the
  hazards within the river's sight ahead of it, and no hippo that has waded off. Her message keeps
  that sighting wherever the canoe goes next (canoe.stet, trip.stet).
- **She reports the most urgent hazard for the position she saw.** That's the first one that she
  sees in the canoe's path. A tie goes to a hippo, and then to a crocodile. She says "clear", or
  "hurry" by itself, only if she sees none there (lookout.stet).
- **Her advice leads straight to the nearest lane with no rock in her sight,** counting from where
  she saw you. A tie goes to the left. She says "rock" with no advice only if every lane has one
  (lookout.stet).
- **A canoe with a hazard in its path and in sight is warned,** by the next lookout downstream, if
  there is one. She starts as soon as the drums are free and rested and the canoe is holding a line,
  except in the last ten meters (trip.stet). The warning may still arrive too late.
- **Relayed messages keep their beats unchanged and in order,** through any number of drums, and
  skip no drum (relay.stet, message.stet). The beats that a tick gives out to be sounded are exactly
  those, on the same drums (trip.stet).
- **Every message has exactly one call, with its first beat.** No other beat has one, on that drum
  or any other (trip.stet), and just those beats are cued with the bell (cues.stet).
- **No message is dropped or stalls before the canoe lands.** Its next beat always comes within 0.4
  seconds of the trip's time, and it leaves the air only by being delivered. It's then whole, and
  reads as her report (trip.stet, gossip.stet, message.stet).
- **A message is passed on only while that brings it nearer.** When a drummer finishes, it goes to
  the next drum upstream if that one is nearer the canoe, and is otherwise delivered (trip.stet).
- **The pace is hurry or wait only while a control is held for it, or it's switched on.** Starting a
  hold switches both off, and letting go ends just that hold and switches nothing. Unless a switch
  is on, the hold that began last sets the pace, and a repeat makes no hold later (controls.stet).
- **A high beat is cued as the high drum, and a low one as the low,** tuned within 5% of true. No
  other event of a trip is cued as a drum (cues.stet).
- **A trip's beats take turns,** at least 0.2 seconds apart. A beat is held back only as long as
  that takes, and is left out only if it would be over a second late (turns.stet).
- **Within a run, a lost pot never comes back.** No tick adds a pot, a run keeps each loss, and a
  reach starts with just the run's pots (trip.stet, run.stet). No tab can add a pot to the kept run,
  or put an older state of it over a newer one (ledger.stet). A reload can still undo a loss that
  the browser didn't save.
- **The crest comes just when the time is up and the canoe hasn't landed,** and takes one pot if
  there is one. The time is three seconds for each ten meters, rounded up. The crest doesn't move
  the canoe or disturb a message, and doesn't come again on that reach (river.stet, trip.stet,
  run.stet).
- **A lookout says "hurry" by itself only if you were behind at her call,** by the exact distance
  and time (trip.stet, lookout.stet).
- **If she sees no hazard in your path, she says "hurry" if you're behind and "clear" if you
  aren't.** She starts as soon as she could start a warning, but says neither twice running
  (trip.stet).
- **"Hurry" by itself is never late.** It's good if you're still behind when it arrives, with no
  hazard in your path and in sight. Otherwise it's stale (message.stet, trip.stet).
- **The best run is replaced when an ended run beats it, and only then,** on reaches, then pots,
  then time (run.stet, ledger.stet). Telling that a run has ended, and adding up its result, are
  only tested.

The proofs cover the game's rules, on whatever river they're given, and not the page around them.
These are only tested.

- That the page passes each key, repeat, press, pause and landing to the rules, and at once saves
  each lost pot and the crest's coming.
- That the rivers have their drums in order, a lookout for all their water, and a way through.
- That the landing never cuts a message short, and how long the drums rest after "hurry".
- That a paddler who is never behind hears just what she would with no crest. Random paddlers are
  compared tick by tick, and the careful one with what she heard on floods 0 to 49 before the drums
  said "hurry" by itself.
- That the page sends each cue to the speaker in time, and plays each beat at its turn. The rhythm
  is steady at 25 frames a second or more. Below that, or if the browser stalls, it's uneven, but
  no beat is lost or out of order. Beats are left out only while the browser has stopped the sound.
  A call is held back or left out with its beat.
- That the high drum is an octave above the low one, and that drums within about 50 meters can be
  heard. test/listen.mjs renders the first leg's first two messages, and touches on the jetty's
  drums, through Chromium's Web Audio, and picks each beat's tone and time out of the samples.
  Nobody has listened to the sound yet.
- That the call is the same from any distance, stands out from the river, the paddle and the birds,
  and hides no beat. test/calls.mjs listens to the night's first 20 seconds, drifting and hurrying.
- That no failure of sound stops a trip. test/silence.mjs makes each part of Web Audio that the page
  uses throw, from the start and partway down.
- That the paddling buttons stay in place, and the captions fit, on screens down to 320 by 460 or
  568 by 280. test/unsaved.mjs looks for anything over them, with storage working, full and blocked.
- That the captions, the map and its table agree with what was drummed, and say which news was stale
  or late.
- That the keys work on six layouts and with any modifier, and that a click is told from a press.
  test/keys.mjs sends made-up events, so no real Mac or screen reader has been tried.
- That each button of the river and the pause acts once for a tap, with other fingers resting,
  sliding or pinching. Touch is emulated in Chromium, so no real phone has been tried.
- That the beats, the map's key and the chosen row can be read with forced colors, dark or light.
  test/contrast.mjs reads the pixels of Chromium's imitation, so Windows hasn't been tried.
- That the banks' names are clear of the villages', that phrases are drawn apart, and that the
  chosen row is in view, in a table of up to 145 messages.
- That the legs are fair. On the rivers tried, a simulated paddler who heeds the drums within a
  second and a half breaks nothing, and one who ignores them breaks everything.
- That the Flood is fair, and that stale news costs honey in it. A reach is a chain of passages with
  one hazard each, and there are 1,348 of those. slow/every_flood.stet tries each at every reaction
  up to 1.5 seconds, a tick apart, and checks that the careful paddler leaves it unharmed, in time,
  and with nothing to carry over to the next. At no point does she lag by more than the passage
  allows, so she's never behind. It also has both paddlers go down all 500,000 reaches, reacting in
  one second. `stet test` tries each passage at three reactions, and floods 0 to 49 and 99999 in
  full.
- What easing off saves, for a paddler who starts 40 seconds late.
- That the flood's rocks are hidden until they're reached, that its links, jetties and endings show
  what they should, and that several tabs agree. The crest's sound is measured, and not the sea's.
- The canoe's movement, the animals (such as when a hippo leaves), the controls, the lessons and the
  saved scores.

It isn't proved that the page never panics. Indexes and sums that the compiler can't prove safe are
checked as it runs. It also checks then that there are enough village names, and that each message
it shows began at a village.

## The code

In site/src, rules/ has the game, with no page in it. There, flood.stet lays out a reach from the
pieces in passage.stet, and paddlers.stet and trials.stet are only for the tests. voyage.stet runs
its clock. scene/ draws the view from the canoe, map/ draws the map, sound/ makes and plays the
sounds, and screens/ has the rest. The scripts in test/ play the built page through test/studio.

It uses Stet's look, icons, dialog, shortcuts, data table and zoomable picture. It leaves out
toasts, since they'd stack over the paddling buttons and only the latest notice matters, and
storage's own notice of a refused save, which would cover them too. It leaves out tooltips, since a
message's story needs a panel that works by touch. Held keys are handled by hand, because the
shortcuts widget doesn't report a key's release.
