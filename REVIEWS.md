# Reviews

## 2027-01-08, at 81c73a5

Two bugs were found. Each loses the remembered night to a repeated press in a small window. None was
found in the routes, the sleepers or the locks.

### Bugs

**1. Pressing the street's "Try another house" twice can erase the saved night.**

- Input: in a window of 667 by 375, go into house 12, and reload. (The night that was tried was a
  power cut with four found.) Press "Try another house". Half a second later, press the same spot
  again, as someone would who is leafing through houses.
- Right answer: a third house, seen from the street, and house 12's night still there. README.md
  says "Looking at another house from the street forgets nothing."
- What it did: after the first press, "Put on headphones and go in" was where the link had been. The
  second press went into that house with no warning, and `?house=12` no longer offered Carry on.
- Also seen at 844 by 390, and with a mouse at 1366 by 625 and 1366 by 640, but not at 1366 by 641.
  It happened with 0.4 to 1 second between the presses, and not with 0.3 or less.

**2. On a phone, tapping "Go up to the roof" twice throws the finished night away.**

- Input: at 667 by 375, with all five found in house 12, tap the middle of "That's all five. Go up
  to the roof". Tap the same spot again half a second later.
- Right answer: the roof, with the night's result. It's the game's ending, and the only place that
  gives an ordinary night's time and doors.
- What it did: the second tap landed on the roof's "Try another house". The listener was indoors in
  another house at "0 of 5 found", and that night had replaced the finished one.
- Seen for both kinds of night, and also at 844 by 390 and 375 by 553. It didn't happen at 390 by
  664, 1366 by 625 or 1280 by 800, or with 0.2 seconds between the taps.

### For the owner to decide

Each of these was seen. README.md names the first three.

1. **An older tab stops being saved, and doesn't say so.** Carry on in a second tab, and close it.
   The first tab then found the fifth player, but after a reload the street said "4 of 5 found".
2. **Going into another house replaces the night without asking.** That house's street doesn't
   mention that there's a night to lose. Nor does it lead back to that night's house.
3. **A woken neighbor doesn't lock up while the listener is inside,** though the ticket makes no
   exception. Walking in on 3A in house 12, the door worked until the listener was back in the hall,
   even after a reload. Without this, SPEC.md's rule about reaching every room would break.
4. **The listener's mark can hide a padlock.** For someone who has walked right up to 3A's locked
   door, it covers nearly all of it, on both plans.
5. **One damaged best hides them all.** With house 8's seconds stored as -1, house 7's street no
   longer showed its own best.
6. **The door's button ignores a tap while another finger holds an arrow.** It works once that
   finger is lifted. This was with Chromium's emulated touch, so try it on a real phone.
7. **On the smallest phones, things overlap.** At 568 by 320, the door's button covers part of
   "Someone is stirring". There and at 320 by 568, a long label runs under the forward arrow.

### What was tried

All but the last were in the built page, in headless Chromium. Nobody listened to the sound.

- The proved rules, against a separate model in JavaScript, in ten houses with random doors open.
  All 450 losses in the readout agreed. So did who stirs, who wakes, which doors shut and how many
  padlocks show, in 30 power cuts.
- Waking 3A from the hall and by walking in, then a reload inside and outside, and Start again.
- Odd links, hand-written nights, blocked storage, two tabs, a hidden tab, and Back.
- Repeated presses, and a held Enter. Keys after using the slider, the switch, the door's button and
  the large plan. Windows from 320 by 568 to 1920 by 950.
- A waking and a rattle at 8, 16 and 96 kHz, and random keys in three power cuts. There was no error
  and no sample that wasn't a number.
- In a test that isn't committed, 2.8 million frames of blundering round every door of all 999
  houses, with doors worked and locked on the way. Every frame could be carried on from.

## 2027-01-08, at a6fd4cf

This review looked where the one above didn't. It found three bugs, of which the first is another
way into the two above. No code has changed between them, so those two are still open.

### Bugs

**1. From the keyboard, a second Enter or Space erases the night, in a window of any size.**

- Input: at 1920 by 950, with a night saved in house 12, Tab to the street's "Try another house".
  Press Enter, and then press it again to see the next house.
- Right answer: a third house, seen from the street, as it is when no night is saved. README.md says
  "Looking at another house from the street forgets nothing."
- What it did: after the first press, the focus was on "Put on headphones and go in". The second
  press went in, and `?house=12` no longer offered Carry on. The night had four found.
- On the way to the roof, too: with all five found, Tab to "Go up to the roof" and press Enter
  twice. That should show the result. Instead the listener was in another house at "0 of 5 found",
  and the finished night was gone.
- Both happened with either key, and with 0.1 or 2 seconds between the presses. Enter did the same
  at 1280 by 800. Nothing here depends on where the buttons are.

**2. One dropped request leaves the page silent until it's reloaded.**

- Input: open `?house=12`, and lose the connection while on the street. Go in, and get the
  connection back three seconds later. Press a key, and click the picture.
- Right answer: the band, once the connection is back, or else advice to reload. The game is played
  by ear, and a phone's connection comes and goes.
- What it did: it said "This browser wouldn't start the sound", and was still silent 12 seconds
  later. After a failure like that, the roof and the next house were silent too. A reload cured it.
- On an upright phone, nothing in sight says why. At 390 by 664, that message is 1,296 pixels down
  the page. The roof doesn't show it at all.

**3. On an upright phone, scrolling the street can hide a power cut's warnings.**

- Input: at 375 by 553, open `?house=12&power=cut`, and swipe up to see the house under the buttons.
  Tap "Put on headphones and go in". Open 4A's kitchen door, and wait for eight seconds.
- Right answer: the whole picture, and "Someone is stirring" on the screen, as README.md says.
- What it did: the night began scrolled down by 180 pixels, with the top half of the picture off the
  screen. "Someone is stirring" and "You woke 3A" both came above the top edge, and were never in
  sight. The arrows and the door's button were, so it could be played that way.
- Also seen at 390 by 664, after Carry on with four found.

### For the owner to decide

Each of these was seen. A script stood in for the device in 2 to 5.

1. **One tab is enough for a night to stop being saved.** Play house 12, open `?house=9` in the same
   tab, go in, and press Back. House 12 returns indoors with its players found, but the night that's
   saved is still house 9's, and nothing says so. Compare the first question in the review above.
2. **Setting the clock back lets an older tab overwrite a newer one,** which README.md says it
   can't. With one tab indoors, a second went into house 9 with its clock ten minutes behind. Two
   seconds later the first tab's night was the saved one, and house 9 had nothing to carry on.
3. **The night goes on while the browser has paused the sound.** A sleeper woke during such a pause.
   When a key brought the sound back, there was a burst 8.5 dB louder than anything in the same
   waking with no pause.
4. **On a Dvorak keyboard, the key that types E steps sideways,** and doesn't work the door. Keys go
   by their place on purpose, but the screen says "E" and "WASD" on every layout.
5. **The sound can't keep up at the highest sample rates,** which some headphone amplifiers use. On
   the machine that was tried, a power cut took about 25% of the audio thread at 48 kHz, and about
   90% at 192 kHz. At 384 kHz it made only 0.8 seconds of sound a second.

### What was tried

All but the last were in the released page, in headless Chromium, with touch emulated. Nobody
listened to the sound. Apart from what's above, nothing was wrong.

- 24 whole nights in a row in one tab, each in a new house. There was no error, the page's heap
  stayed at about 18 MB or less, and the audio thread got no busier.
- Two more of the proved rules, against separate models: 14 finishes in a row for a house's best,
  with ties, and the squares, walls, doors and players on 48 dark plans in six houses.
- A connection that's slow, or lost before or after the sound starts. Back and Forward, a street
  that was frozen while another tab played, and eight trips to the roof and back.
- Dragging with a mouse, one finger and two, and dragging Volume off its end. Keys held across the
  large plan, and enlarging the window under it. Forced colors, and a dozen views of stairs and
  rooms, lit and dark.
- The tests of the clock, the engine, walking, doors and the swell, run as JavaScript by
  `stet test --js`, where the gate runs them as native code. All 26 passed.
