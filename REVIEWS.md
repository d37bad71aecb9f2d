# Reviews

## 2027-01-08, at 81c73a5

Two bugs were found. Each loses the remembered night to a repeated press in a small window. None was
found in the routes, the sleepers or the locks.

### Bugs

**1. Pressing the street's "Try another house" twice can erase the saved night.**

- Input: in a window of 667 by 375, go into house 12, and reload. (The night that was tried was a
  power cut with four found.) Press "Try another house". Half a second later, press the same spot
  again, as someone would who is leafing through houses.
- Right answer: a third house, seen from the street, and house 12's night still there. README.md
  says "Looking at another house from the street forgets nothing."
- What it did: after the first press, "Put on headphones and go in" was where the link had been. The
  second press went into that house with no warning, and `?house=12` no longer offered Carry on.
- Also seen at 844 by 390, and with a mouse at 1366 by 625 and 1366 by 640, but not at 1366 by 641.
  It happened with 0.4 to 1 second between the presses, and not with 0.3 or less.

**2. On a phone, tapping "Go up to the roof" twice throws the finished night away.**

- Input: at 667 by 375, with all five found in house 12, tap the middle of "That's all five. Go up
  to the roof". Tap the same spot again half a second later.
- Right answer: the roof, with the night's result. It's the game's ending, and the only place that
  gives an ordinary night's time and doors.
- What it did: the second tap landed on the roof's "Try another house". The listener was indoors in
  another house at "0 of 5 found", and that night had replaced the finished one.
- Seen for both kinds of night, and also at 844 by 390 and 375 by 553. It didn't happen at 390 by
  664, 1366 by 625 or 1280 by 800, or with 0.2 seconds between the taps.

### For the owner to decide

Each of these was seen. README.md names the first three.

1. **An older tab stops being saved, and doesn't say so.** Carry on in a second tab, and close it.
   The first tab then found the fifth player, but after a reload the street said "4 of 5 found".
2. **Going into another house replaces the night without asking.** That house's street doesn't
   mention that there's a night to lose. Nor does it lead back to that night's house.
3. **A woken neighbor doesn't lock up while the listener is inside,** though the ticket makes no
   exception. Walking in on 3A in house 12, the door worked until the listener was back in the hall,
   even after a reload. Without this, SPEC.md's rule about reaching every room would break.
4. **The listener's mark can hide a padlock.** For someone who has walked right up to 3A's locked
   door, it covers nearly all of it, on both plans.
5. **One damaged best hides them all.** With house 8's seconds stored as -1, house 7's street no
   longer showed its own best.
6. **The door's button ignores a tap while another finger holds an arrow.** It works once that
   finger is lifted. This was with Chromium's emulated touch, so try it on a real phone.
7. **On the smallest phones, things overlap.** At 568 by 320, the door's button covers part of
   "Someone is stirring". There and at 320 by 568, a long label runs under the forward arrow.

### What was tried

All but the last were in the built page, in headless Chromium. Nobody listened to the sound.

- The proved rules, against a separate model in JavaScript, in ten houses with random doors open.
  All 450 losses in the readout agreed. So did who stirs, who wakes, which doors shut and how many
  padlocks show, in 30 power cuts.
- Waking 3A from the hall and by walking in, then a reload inside and outside, and Start again.
- Odd links, hand-written nights, blocked storage, two tabs, a hidden tab, and Back.
- Repeated presses, and a held Enter. Keys after using the slider, the switch, the door's button and
  the large plan. Windows from 320 by 568 to 1920 by 950.
- A waking and a rattle at 8, 16 and 96 kHz, and random keys in three power cuts. There was no error
  and no sample that wasn't a number.
- In a test that isn't committed, 2.8 million frames of blundering round every door of all 999
  houses, with doors worked and locked on the way. Every frame could be carried on from.
