# The Drums Say Left

Paddle a canoe through river fog while drummers on the banks pass along news of where you were a
few moments ago. You carry five pots of honey down four legs of a river, from dawn to night, and
each bump breaks one. At each landing, a map pairs your route with everything the drums said.

It's a web page, written in Stet, and it synthesizes all of its sound. Stet's pages are
experimental, and this one has been tried only in Chromium.

    stet run --watch    # serves it at http://127.0.0.1:8080, with Node 22.15 or later
    stet test           # some of the tests need Chromium
    stet prove

## How to play

The jetty teaches each leg's phrases, and has two drums to try and a test for your ear.

| Phrase | Beats | Phrase | Beats |
|-|-|-|-|
| rock | high low high | crocodile | high low low high |
| left | low low | hurry | low high high high |
| right | high high | hippo | low high high low |
| clear | low high low | wait | high low low low |

Tap ← or → (or A or D) for one stroke, so "rock, left, left" means two taps. Hold ↑ or W to hurry,
and ↓ or S to wait. C switches captions, and P pauses. There are buttons for all of these.

A message starts faintly at a lookout downstream, and is repeated from drum to drum until it
reaches you. Its advice counts from where you were at that first faint beat.

Each trip has new rocks. The address names the river, so a link gives a friend the same one. The
browser remembers your best trip down each leg, by pots and then by time.

## The rules it keeps

These are proved, in site/src/rules, for every call that returns.

- **Each phrase has one meaning, and none is the beginning of another.** No two phrases have the
  same beats, and any message reads back as it was meant, even with no pauses (phrases.stet).
- **A lookout reports the most urgent hazard for the position she saw.** That's the first one in
  the canoe's path, as far ahead as she can see. A tie goes to a hippo, and then to a crocodile.
  She says "clear" only if there's none (lookout.stet). A message starts from the canoe's true
  position, and keeps that sighting wherever the canoe goes next (trip.stet, gossip.stet).
- **Her advice is safe from where she saw you.** It never leads onto the bank, or to a rock that
  she can see, and she leaves it out only if every lane has a rock (lookout.stet).
- **Relayed messages keep their beats unchanged and in order,** through any number of drums
  (relay.stet). A message is only delivered whole, and then reads as her report (message.stet,
  gossip.stet).

These are only tested.

- That lookouts speak when they should, and that messages reach the canoe.
- That the beats sent to the speaker, the captions and the map agree with the messages.
- That the legs are fair. On the rivers tried, a simulated paddler who heeds the drums within a
  second and a half breaks nothing, and one who ignores them breaks everything.
- The canoe's movement, the animals, the controls, the lessons and the saved scores.
- That the high drum is an octave above the low one. The sound has been measured, but nobody has
  listened to it yet.

## The code

In site/src, rules/ has the game, with no page in it. voyage.stet runs its clock. scene/ draws the
view from the canoe, map/ draws the map, sound/ makes and plays the sounds, and screens/ has the rest.

It uses Stet's look, icons, dialog, shortcuts, data table and zoomable picture. It leaves out
toasts, since they'd stack over the paddling buttons and only the latest notice matters, and
tooltips, since a message's story needs a panel that works by touch. Held keys are handled by hand,
because the shortcuts widget doesn't report a key's release.
