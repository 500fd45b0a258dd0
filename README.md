# The Drums Say Left

This is a game about acting on old news. You paddle a canoe through river fog, with five pots of
honey aboard, and each bump breaks one. You can see little but the bow. Lookouts on the banks can
see what lies ahead of you, and say so in high and low drumbeats. Their news is passed from drum to
drum, so it tells of where you were a few moments ago.

The river has four legs, from dawn to night, which teach you the drums' language. The Flood is a
longer run to the sea, where stale news costs honey. At each landing, a map pairs your route with
everything that the drums said.

## Paddle a first leg

The game is a web page, written in Stet, and it synthesizes all of its sound. With Stet and Node
22.15 or later, run this in the project's folder.

    stet run --watch

1. Open <http://127.0.0.1:8080/?leg=dawn&river=0>, which is the jetty of the first leg. Each jetty
   plays its phrases for you, and has two drums to try and a test for your ear.
2. Press **Captions off** to switch them on, and then **Push off**. The canoe drifts by itself.
3. The drums first say "clear". At about 0:04 a bell rings, because the lookout at Denne has seen a
   rock in your path. She drums *high low high, high high*, and a nearer drummer repeats it. Before
   0:07 the caption reads "rock right".
4. Press → once, by 0:08. The canoe moves over, the drums say "clear", and you miss the rock.
5. Answer the next four warnings with → at 0:18, and ← at 0:28, 0:38 and 0:48. You land at 1:00
   with all five pots, and the landing says "Not a drop spilled."

Tap ← or → (or A or D) for one stroke, so "rock, left, left" means two taps. Hold ↑ or W to hurry,
and ↓ or S to wait. C switches captions, and P pauses or resumes. Each of these has a button too.

| Phrase | Beats | Phrase | Beats |
|-|-|-|-|
| rock | high low high | crocodile | high low low high |
| left | low low | hurry | low high high high |
| right | high high | hippo | low high high low |
| clear | low high low | wait | high low low low |

## The rules

### Lookouts and drums

- **The river** is five lanes wide, and a stroke moves you one lane. You steer around a rock, hurry
  past a crocodile, and wait for a hippo to wade off. A current carries you one lane over.
- **A lookout** watches the water upstream of her village. She reports the most urgent hazard, which
  is the first that she sees in your path. A tie goes to a hippo, and then to a crocodile. If she
  sees none, she says "clear", but not twice running.
- **Her advice** for a rock leads straight to the nearest lane with no rock in her sight, counting
  from where she saw you. A tie goes to the left.
- **Her call** is one stroke on a bell, which comes with her message's first beat. It's the same for
  every message and from any distance, so it tells you only that you've just been seen. Every jetty
  lets you hear it. Captions have no word for it, since they show that first beat from any distance.
- **Drummers** repeat her message upstream, with no call, for as long as that brings it nearer you.
- **The landing** marks news as late if you had reached its hazard when it arrived. Otherwise it's
  stale if a lookout would by then have said something else, as when a hippo has waded off. Choosing
  a message brings its row into view without scrolling the page, and sorting keeps it there.

### The legs

Choosing a leg gives new rocks, and turning back to the jetty keeps them. The address names the
river, so a link gives a friend the same one. The browser remembers your best trip down each leg, by
pots and then by time, which is rounded down to a second.

### The Flood

A run down the Flood is five reaches, paddled in order with five pots for them all. The title screen
offers it, and so does night's landing. A flood has a number from 0 to 99999, which always gives the
same reaches, and `?flood=7` names it. Any other value opens the title screen.

- **A reach** has five to nine hazards, with a crocodile or a hippo among them. Its rocks are under
  water, and show only once you've reached them. Some reefs have a current that moves you while the
  warning is on its way, and the next warning comes too late to put that right.
- **The crest** comes if the time runs out before you land, and takes one pot. A reach allows three
  seconds for each ten meters, rounded up, and a pause stops the clock. The crest doesn't move the
  canoe or disturb a message, and the map marks where it came. It comes only once a reach, even if
  you turn back, and the jetty then says so.
- **You're behind** while the crest is still to come, and drifting the rest of the way at 4 meters a
  second would take longer than the time left.
- **"Hurry" by itself** takes the place of "clear" while you're behind, and the drums rest as long
  after it. It's never said twice running, but is said again after a warning, even "crocodile,
  hurry". "Clear" follows once you've caught up or the crest has come, and is stale if you're behind
  when it arrives. "Hurry" is never late. The first jetty mentions it, and only a flood's ear test
  has it.
- **Easing off** is the first jetty's advice for that message. "Hurry" means just "Paddle hard",
  and speed leaves less time to steer, so stop hurrying at the lookout's next call.
- **A run ends** at the landing of the reach where its last pot goes. Landing reach 5 with a pot
  reaches the sea. The title screen shows your best ended run, by reaches landed with a pot, then by
  the pots that it ended with, and then by the time on those reaches. A reach's time and map are
  those of the attempt that landed. The time is rounded up, so it's over the time allowed only if
  you were late.
- **One unfinished run is kept** by the browser. The title screen offers it, and a link to its flood
  continues it. Turning back or reloading returns you to the reach's jetty with its clock reset, or
  to the next jetty after a landing. If you leave with no pot, the run has ended, and its link shows
  that once, with no map. Another flood replaces the kept run only when you push off, and a run
  that's replaced doesn't count.
- **Tabs share the kept run.** When one moves it on or replaces it, any other that's on that run
  goes where a reload would take it.

Two simulated paddlers measure a reach. The **careful** one drifts, unless the latest message says
hurry or wait. She keeps to the lane that its advice leads to from where she was at its call, and
returns there after a current. The **literal** one paces alike, but takes the strokes from wherever
she is, and lets currents carry her. Reacting in one second, the careful one hears a two-stroke
message on every reach, and the literal one hits a rock on each, and at least two from reach 3 on.

These rules must always hold.

- On every reach of every flood, the careful paddler loses no pot, whether she reacts at once or
  takes up to 1.5 seconds.
- Within a run, a lost pot never comes back.
- Nobody hears "hurry" by itself unless she was behind at the lookout's call. A paddler who is never
  behind hears just what she would with no crest.

### Keys, buttons and fingers

- **The latest hold** of those that are down sets the pace, unless a switch is on. A key's repeat
  makes its hold no later. A key that's held through a pause counts again from its next repeat, as
  the earliest hold.
- **Wait and Hurry are also switches.** A click that comes with no press of a pointer or of Space,
  such as Enter gives, switches that pace on, and another switches it off. Switching one on switches
  the other off. Starting any hold, pausing or leaving the river switches both off, and letting go
  never switches anything on.
- **A key** that types one of A to Z counts as that letter, and any other as the letter in its place
  on a US keyboard, if there is one. Shift makes no difference, and a press with Ctrl, Alt or Meta
  belongs to the browser. Letting a key go ends its hold, whatever else is down. A Mac doesn't tell
  the page of a key that's let go under ⌘, so letting go of ⌘ (or Meta) ends every key's hold.
- **A tap** on a button of the river or the pause acts once, whatever other fingers are down. So
  fingers don't scroll or zoom the page there, unless it's zoomed in already, or the pause has to
  scroll for large text.

### The browser

- **If there's no Web Audio,** or the browser refuses to set it up, the game runs silently. Pushing
  off with captions off then shows a notice that says so.
- **If a save is refused,** each pause, jetty and landing says so, until that has been saved. The
  river doesn't, since nothing that appears unasked there may cover a button or a caption.
- **With a high-contrast theme,** the beats and the landing's chosen row take the theme's colors.
  The map keeps its own, and so do the marks in its key.

## The limits

- **Far drums are faint,** and captions hide their tones beyond 40 meters. Louder drums would let
  far news be read at once, so that it wouldn't be stale.
- **A lookout waits for the canoe to hold a line,** so that her advice counts from one lane. A
  paddler who never stops zigzagging can hit a reef with no warning.
- **A message doesn't allow for the canoe's speed.** It's passed to the drum that's nearer at that
  moment, so it can end at one that's no longer the nearest.
- **No advice makes it safe to be behind.** "Hurry" doesn't promise safe water, and the crest may
  come anyway. After waiting 40 seconds on each of the 250 reaches of floods 0 to 49, the careful
  paddler has 132 bumps and crests if she reacts in one second, or 58 if she eases off. At 1.5
  seconds she has 551, or 212, and 54 of the reaches still cost her more than the crest's one pot.
  For a paddler who reacts in 1.5 seconds, easing off is no better than ignoring "hurry".
- **Most buttons of the title, the jetties and the landings ignore a second finger.** A jetty's
  drums and Captions are the exceptions.
- **While the page is zoomed in by a pinch,** a sliding thumb moves it, and other fingers' taps can
  be lost until that lifts. Otherwise there'd be no way to zoom out on the river.
- **Large text or zoom can push paddling buttons off a phone's screen.**
- **On a small phone that's held sideways, the landing scrolls only by a swipe outside the map.**
- **A screen reader which imitates a pointer's press gets only a brief hold** of Wait or Hurry.
  For up to half a second after a pointer or Space is let go, the next click is taken to be that
  press's own, unless it comes from Enter.
- **A reload loses the map.** Only the best scores, the river and an unfinished run are kept.
- **A run is only as safe as the browser's storage.** If that refuses a save, the page goes on
  counting, but a reload goes back to the last save. A browser that's killed can lose a minute of
  saves.
- **Stet's pages are experimental,** and this one has been tried only in Chromium.

## What is proved

`stet prove` proves these for every call that returns, on whatever river the rules are given. The
files are in site/src/rules, apart from cues.stet and turns.stet in site/src/sound.

- **Each phrase has one meaning, and none is the beginning of another.** Any message reads back as
  it was meant, even with no pauses (phrases.stet).
- **A lookout sees the canoe where it is,** in the lane that it's nearest to. She sees just the
  hazards within the river's sight ahead of it, and no hippo that has waded off. Her message keeps
  that sighting wherever the canoe goes next (canoe.stet, trip.stet).
- **She chooses the most urgent hazard, and her advice, as the rules above say.** She says "rock"
  with no advice only if every lane has one (lookout.stet).
- **A canoe with a hazard in its path and in sight is warned,** by the next lookout downstream, if
  there is one. She starts as soon as the drums are free and rested and the canoe is holding a line,
  except in the last ten meters (trip.stet). The warning may still arrive too late.
- **With no hazard in the path, she chooses "clear" or "hurry" as the rules say,** by the exact
  distance and time. She starts as soon as she could start a warning, but says neither twice
  running (trip.stet, lookout.stet). That "hurry" counts as good if it would still be said when it
  arrives, and otherwise as stale (message.stet).
- **Relayed messages keep their beats unchanged and in order,** through any number of drums, and
  skip no drum (relay.stet, message.stet). The beats that a tick gives out to be sounded are exactly
  those, on the same drums (trip.stet).
- **A message is passed on just while that brings it nearer,** and is then delivered. None is
  dropped or stalls before the canoe lands, since its next beat always comes within 0.4 seconds of
  the trip's time. It arrives whole, and reads as her report (trip.stet, gossip.stet, message.stet).
- **Every message has exactly one call, with its first beat.** No other beat has one, on that drum
  or any other (trip.stet), and just those beats are cued with the bell (cues.stet).
- **A high beat is cued as the high drum, and a low one as the low,** tuned within 5% of true. No
  other event of a trip is cued as a drum (cues.stet).
- **A trip's beats take turns,** at least 0.2 seconds apart. A beat is held back only as long as
  that takes, and is left out only if it would be over a second late (turns.stet).
- **The pace follows the latest hold and the switches,** and is hurry or wait only while one of them
  asks for it. Starting a hold switches both off, letting go ends just that hold and switches
  nothing, and a repeat makes no hold later (controls.stet).
- **No tick adds a pot,** a run keeps each loss, and a reach starts with just the run's pots
  (trip.stet, run.stet). No tab can add a pot to the kept run, or put an older state of it over a
  newer one (ledger.stet). Saving each loss at once is only tested.
- **The crest comes just when the time that the rules allow is up and the canoe hasn't landed,** and
  takes one pot if there is one. It doesn't move the canoe or disturb a message, and doesn't come
  again on that reach (crest.stet, trip.stet, run.stet).
- **The best run is replaced when an ended run beats it, and only then** (run.stet, ledger.stet).
  Telling that a run has ended, and adding up its result, are only tested.

It isn't proved that the page never panics. Indexes and sums that the compiler can't prove safe are
checked as it runs. It also checks then that there are enough village names, and that each message
it shows began at a village.

## What is only tested

    stet test           # some of the tests need Chromium
    stet test --scripts # also plays the built page, and listens to it
    stet build slow/every_flood.stet && tmp/every_flood # paddles every flood, in a few minutes

The proofs don't cover the rivers' layouts, or the page around the rules. The tests check these.

- **The rivers** have their drums in order, a lookout for all their water, and a way through, and
  the landing never cuts a message short. On the legs' rivers that were tried, the careful paddler
  breaks nothing, and one who ignores the drums breaks everything.
- **The two paddlers fare in the Flood as the rules say.** A reach is a chain of passages with one
  hazard each. slow/every_flood.stet tries all 1,348 of those at every reaction up to 1.5 seconds,
  and all 500,000 reaches at one second. `stet test` tries a sample.
- **The crest changes no message until you're behind,** for random paddlers and the careful one. The
  drums' rest after "hurry" is tested too, and so are the figures under the limits.
- **The page** passes each key, press, pause and landing to the rules, and saves what it should. Its
  links, lessons, captions, maps and endings show what happened, and several tabs agree. The buttons
  stay in place and uncovered, and the captions fit, on screens down to 320 by 460 or 568 by 280.
- **The rhythm** is steady at 25 frames a second or more. Below that it's uneven, but no beat is out
  of order, and beats are left out only while the browser has stopped the sound.
- **The sound** has the high drum an octave above the low one, and drums within about 50 meters can
  be heard. The call stands out from the river, the paddle and the birds, and hides no beat. No
  failure of Web Audio stops a trip. The tests measure the drums, the call and the crest, but not
  the sea's music, and nobody has listened yet.
- **Keys, taps, pinches and high contrast** work as the rules say, with six keyboard layouts.
  Chromium imitates all of them, so no real Mac, phone, screen reader or Windows has been tried.
- **The canoe and the animals** move as they should, such as when a hippo leaves.

## The code

The program is in site/src, and starts at app.stet.

- rules/ has the game, with no page in it. trip.stet moves a trip on by a tick, and trip_claims.stet
  says what's proved of that. legs.stet and flood.stet lay out the two kinds of river, and a
  `Course` says which of them is being paddled.
- voyage.stet moves between the stages. boat.stet holds the trip, helm.stet the controls and
  logbook.stet what's saved, and clock.stet drives them.
- scene/ draws the view from the canoe, map/ draws the map, sound/ makes and plays the sounds, and
  screens/ has the rest. There, buttons.stet says when each kind of button acts.
- testing/ has the simulated paddlers and their trials, which the page doesn't use. The scripts in
  test/, at the project's top, play the built page through test/studio.

Spec functions, trials, plain accounts and the tests' own tables of beats may look like copies of
the code that they check. Keep them apart from it, or one slip would change both.

The page uses Stet's look, icons, dialog, shortcuts, data table and zoomable picture. It leaves out
toasts, since they'd stack over the paddling buttons and only the latest notice matters, and
storage's own notice of a refused save, which would cover them too. It leaves out tooltips, since a
message's story needs a panel that works by touch. Held keys are handled by hand, because the
shortcuts widget doesn't report a key's release.
