# The Band Downstairs

It's 2 a.m., and five musicians are playing one tune in five rooms of a dark apartment building.
Put on headphones, walk the halls and stairs, and find them by ear. Low notes come through the
floors while high notes take the stairs, so one instrument can seem to be in two places. Follow the
highs. When you've found all five, they play together on the roof.

The page makes its own sound and pictures, and loads no samples or images. It's written in Stet,
whose pages are experimental, and it has been tried only in Chromium. The sound needs https or
localhost.

## Playing

| To | Use |
|-|-|
| Walk and turn | The arrow keys, or the arrows on the screen. W and S walk too, and A and D step sideways |
| Look round | Drag the picture |
| Open or close a door | E, or the button that appears |
| Listen for one player | Their card, or 1 to 5 on the top row or, with Num Lock on, the number pad. Choose them again to hear everyone |

Listening for a player turns them up and the others down, and shows how their sound is reaching
you. **Ears only** hides those hints. The plan marks each player you've found, and draws the routes
that one of them is heard by.

Every way of going indoors begins with the whole picture on the screen.

In a window under 1200 pixels wide or 720 high, **Show the plan** fills the window with it, and a
tap anywhere or Escape puts it away. The band and the clock go on meanwhile. If the window is wide,
floors 2 and 1 are to the right of 4 and 3. Names there are in type of at least 11 pixels from 667
by 375, or 360 by 700, upward. A smaller window still gets the whole plan, in smaller type, as does
one that also has to say that there's no sound.

The hints name the most telling thing on a route: a floor or a ceiling, or else a wall, stairs or a
door. If a route goes both down and up, they name the last floor or flight that it crosses.

On each trip to the roof, the band swells over three seconds from what you were hearing. Going back
inside or to another house gives the indoor mix at once. The roof has the same Volume as indoors.

Repeating the press that went up does nothing on the roof. The focus is on its heading, a Tab away
from the buttons. The spot that was pressed, to 32 pixels all round, takes no press until it's been
left alone for a second. The rest of the roof works at once.

Starting the sound takes one more request, which is made as you go in. If the sound doesn't start, a
message says so indoors, on the large plan and on the roof, until the band is playing. Any key,
click or tap tries again, with the night as it was. The message names the connection if that request
failed, and otherwise the browser. On an upright phone it's a bar along the top of the window, which
the page scrolls under.

There are 999 houses, and a link such as `?house=12` always leads to the same one. The street's
**Try another house** stays in the window's corner and keeps the focus, so the same press always
shows another street. On a street that has just been loaded, Enter goes in or carries on.

## A power cut

The street's **Power cut** switch makes any fresh night a harder one, in the same house and with the
players in the same rooms. A link such as `?house=12&power=cut` turns it on, and the address follows
the switch. Carrying on a night of the other kind changes neither. The roof's **Try another house**
keeps the kind of the night that was just played.

**The dark.** The picture fades to black at about three meters, and no lamp works. A found player's
room is candlelit, and so shows from any distance. There are no hints or meters, whatever Ears only
says. On its four blank floors, the plan has only the listener, the players found, and the stretches
walked and rooms entered, with their walls and doors. It draws no routes and no beds.

**The sleepers.** Three neighbors are asleep on three floors, in apartments with no player. The
house number decides where. Each can be disturbed by leaving one player's apartment open, so each
bed is in a room off the hall: a parlor, or failing that a kitchen. It takes the place of a piece of
furniture.

- A snore travels as a player's sound does, and is turned down while you listen for a player.
- A sleeper is disturbed while any player's highs lose less than 18 dB on the way to the bed. They
  mutter, and the screen says that someone is stirring, even over the large plan.
- Eight seconds of that without a break wakes them, and so does walking into their room. They bang
  on the pipes, which is heard alike all over the house, and the screen names their apartment for
  five seconds. They then stay awake and silent.
- Both warnings stay in sight, however the page is scrolled.

**The locks.** A neighbor who wakes locks their front doors, which are the one or two between their
apartment and the hall. One that's open swings shut, with the usual sound, however far off it is.
The doors between their own rooms stay as they are.

- **Nobody is locked in.** While the listener is anywhere in that apartment, its doors work as
  usual, and the neighbor locks up as soon as they step out into the hall. Otherwise, walking in on
  a sleeper would leave the players out of reach for good.
- A locked door doesn't open, and stops sound just as a shut one does. Its button says "Locked", and
  which side it's on. The button or E rattles the handle, which disturbs nobody and doesn't count as
  a door opened.
- The plan puts a padlock on each locked door that it shows, whether or not it's been tried. A lock
  never adds a door to the dark plan.

**The end.** Finding the fifth player brings back the lamps, the hints and the whole plan, with the
beds marked. Every lock is undone, and those doors stay shut until they're opened. Nobody stirs or
wakes after that. Those still asleep snore on, but not on the roof.

Each house's best power cut is the one with the fewest woken, and then the fewest whole seconds. A
tie keeps the older. It counts from the moment that the fifth player is found.

These must always hold:

- Every house's power cut can be finished on foot with nobody woken, and closing a door never
  disturbs anyone.
- Whoever has been woken, every player can still be reached on foot.
- Only a woken neighbor's front doors are ever locked, and only while the power is off.
- One neighbor's locking up never disturbs another.
- Until the power is back, the plan gives away nothing about a place where the listener hasn't been.
- An ordinary night looks and sounds as it did before there were power cuts.

## What's remembered

The browser remembers one night, the one in which you last went in, walked or worked a door: where
you stand and face, the open doors, who's been found, what's been explored, the time, and the doors
counted for the result. Of a power cut, it also keeps who's awake and how long each sleeper has been
disturbed. A reload may lose a second of walking and time, but never a player found, a door worked
or a neighbor woken.

- That house's link, or an address that names no valid house, opens on its street. The street says
  what kind of night it is and how many have been found, and offers **Carry on** and **Start
  again**. A night that was saved before there were power cuts is an ordinary one.
- The locks follow from who's awake and where the listener stands, so they aren't stored. In a power
  cut that was saved before there were locks, whoever is awake has already locked up, without a
  sound, unless the listener is in their apartment or the power is back.
- Time doesn't run on the street or while the page is closed, and nor do the sleepers' counts. A
  finished night carries on indoors, with its result unchanged.
- Each house's best power cut is shown on its street, and on its roof after a power cut. An ordinary
  night's roof stays as it was. The roof calls a best new for the night that set it, until another
  beats it.
- The bests are stored apart from the night, so neither is lost with the other. Any tab can set one.
- Looking at another house from the street forgets nothing. Going into it, or starting again,
  replaces the night.
- Volume and Ears only are remembered, for all houses alike.
- If what's stored can't be read, or names a place or a door that the house doesn't have, the street
  offers a fresh night. If the browser won't store anything, the page plays on without saying so.
- Who you were listening for isn't kept, so a night carries on with everyone heard.
- A night in another tab, or one that Back returns to, plays on unsaved until you walk or work a
  door there. It then replaces the saved one at once, even if the clock has been set back. Going
  back inside from the roof counts as going in, and walking into a wall as walking.
- Nothing else replaces the saved night: not being shown again, time passing, what a neighbor does,
  turning, rattling a locked door or going up to the roof.
- It's all in the browser's local storage, so a browser that's killed outright, rather than
  reloaded, may lose what it hadn't yet written to disk.

These must always hold:

- Looking at other houses, or going up to the roof, never loses a night.
- A reload never loses a player found or a door worked in the night last played, and a tab left
  alone never overwrites that night.

## The rules, and how they're checked

The proofs cover the rules, and not the page that uses them. So it's only tested that the page gives
each rule the right facts and acts on its answer. Those facts are the house, the open doors, where
the listener is, who's awake, whether the power is off, and how much time has passed. No proof
covers what's drawn or the sound that comes out, or shows that the page never hangs or stops with an
error.

**Each band of pitch arrives by the route that weakens it least.** The building is a grid of
two-meter cells. Lows, mids and highs each lose a set amount in air, and at a wall, a floor or a
closed door. Where no room was built, the house is solid and carries no sound.

- Proved: sound can cross every opening, door, wall and floor between two cells of the layout, and
  nothing else. In the table of losses, an open door is like open air, and anything solid takes more
  (acoustics/transmission.stet).
- Proved: each band of each player and sleeper arrives just once. Its route runs from them to the
  listener's cell, its loss is the sum of its steps, and no other route loses less. Its hint names
  something that's on that route, such as a floor or a door (acoustics/hearing.stet and
  routes.stet).
- Proved: the mix has each of those arrivals once, at a gain that depends only on its loss and on
  who is being listened for (play/mixer.stet).
- Proved: each player has some route to the listener, whichever doors are shut
  (acoustics/transmission.stet).
- Only tested: the size of each loss, and that each step is given the right one for its band and for
  the doors that are open. The rules below about closing doors and disturbing sleepers rest on this
  too. A plain model works out the routes again in generated houses (acoustics/survey.tests).
- Only tested: the hints' wording, whether they rightly say above or below, and turning a route into
  a level and a direction in the headphones.
- Only tested, for every cell of all 999 houses: the highs come by a way that can be walked, and
  never through a wall or a floor (acoustics/transmission.tests).

**Closing a door never makes that route louder.** This is about the route, and not about each ear.
A sound is duller from behind, which the listener needs to steer by.

- Proved: whichever doors are closed, each arrival loses at least as much as it did before
  (acoustics/hearing.stet).
- Only tested: more loss never gives more gain in the mix, for every loss down to silence.
- Only tested: in the samples, closing a door takes away just the added loss for someone who faces
  the sound, and the band doesn't swell on the way. A route that doesn't pass that door stays as it
  was (play/doors.tests).
- By design, an ear may still get more. A new route may come from another direction, and the
  listener's head dulls what's behind it or on its far side. So a sound can be clearer in one ear,
  or in both, by just what turning would have given it. In house 9, one door sends the drums' highs
  from behind to ahead at the same loss, and both ears gain about 5 dB. In house 3, one ear gains 8.

**All five players stay on the same beat of the same bar.** They share one score and one clock.
Sound takes no time to cross the building, so a distant player doesn't lag either.

- Proved: the clock gives all five their notes from the same moment of the same bar. It never skips
  or repeats a moment, or drifts from the amount of sound that's been made. A change of mix or a
  sound effect can't move the clock or end a note (music/conductor.stet and audio/engine.stet).
- Only tested: each player comes in during the block of 128 samples that has their beat, while the
  mix keeps changing. That's checked through the whole tune at four sample rates, and for two bars
  at three higher ones, of which the highest is allowed two thirds of a millisecond. It's also only
  tested that a note swells and stops on time, and that nobody sits out a bar.
- Only tested: the tune neither pauses nor restarts on the way to the roof and back, or while the
  plan is shown (test/roof.mjs).

**Every musician's room can be reached on foot.**

- Proved: a chain of openings, doorways and stairs leads from the start to each player, and back
  (house/layout.stet and building.stet). That leaves out furniture and locks. It's only tested that
  neither blocks the way.
- Checked on every call: as a house is built, each new cell goes beside an earlier one, in a spot
  that's free. It's proved from those checks that no two cells overlap.
- Only tested, for all 999 houses: the generator finishes, no way between two cells has a drop in
  it, and every apartment's rooms can be shut. A simulated listener who walks toward the highs gets
  past the furniture and doors to each player from the start, and also to all five in one shuffled
  order, leaving the doors open. In generated cases it sets out from any cell, with any doors open
  (play/search.tests).
- Only tested, in generated cases: someone who blunders round a player or a bed, at any frame
  rates, always has room to stand and can walk away (play/walker.tests).

**Carrying on gives the same night.**

- Proved: once a stored night has been read, it's accepted just when it's for this house, every cell
  and door that it names is there, it has a sleeper for each bed, and it passes a check that the
  listener has room to stand. A chain of openings, doorways and stairs then joins their cell to the
  start (play/bookmark.stet).
- Proved: the cells that were stored are the ones that count as explored, and just the players in
  their rooms count as found (play/notebook.stet).
- Only tested, in generated cases: that check of room to stand. Wherever someone has blundered,
  their night is accepted, and has the same routes and mix (play/bookmark.tests). From a spot that's
  accepted, even one written by hand, the highs lead to all five (play/search.tests).
- Only tested: what the page saves and when, and that it puts the listener, the doors, the time and
  the sleepers back as they were. So are what the street offers, and which of several tabs is kept
  (ui/memory.tests and warnings.tests, and test/back.mjs for Back).
- Only tested: that a repeated press on the street or the roof loses no night (ui/street.tests and
  roof.tests).

**A power cut can be finished with nobody woken, and closing a door never disturbs anyone.**

- Proved: a bed is disturbed just when some player's highs have a route to it that loses less than
  18 dB. Whichever doors are then closed, one that was undisturbed still is
  (neighbors/disturbance.stet).
- Proved: a sleeper wakes just when the listener is in their room, or they've been disturbed for
  eight seconds without a break. They then stay awake while the power is off
  (neighbors/slumber.stet).
- Only tested, for all 999 houses: where the beds are, that all three are undisturbed with the doors
  shut, and that one open apartment disturbs each (neighbors/beds.tests). A simulated listener who
  follows the highs and shuts each door, taking three seconds over it, finds all five and wakes
  nobody (play/tiptoe.tests).
- Only tested: when the page counts those seconds, what it says, and that it's in sight. So is what
  happens once the power is back: the counting stops, and whoever was woken still counts as woken
  (ui/warnings.tests and results.tests).
- Only tested: outside a sleeper's shut door, the loudest second of a snore is louder than the whole
  band's average. That's measured in the samples for four houses, and estimated from each band's
  gain for all 999 (play/snores.tests).

**Only a woken neighbor's front doors are locked, and they keep nobody from the band.**

- Proved: a door is locked just when the power is off, it's a woken neighbor's front door, and the
  listener isn't in that apartment. Here a front door is one that swings into the apartment from a
  hall (neighbors/locks.stet).
- Proved: whichever doors swing shut as they're locked, a bed that was undisturbed still is
  (neighbors/locks.stet).
- Only tested, for all 999 houses: every door between a hall and a sleeper's apartment does swing
  inward, so none is missed. With everyone awake, all five players can be reached from every cell,
  and the highs don't lead anyone in the halls through a locked door (neighbors/locks.tests).
- Only tested: that the page shuts a locked door and won't open it, its button and its padlock, and
  carrying on (ui/locking.tests). So is the rattle's sound (audio/timbres.tests).

**The dark plan gives nothing away.**

- Proved: the list of places that it may draw has just the stretches of hall and stairs that were
  walked, the rooms that were entered, and the doors beside those (play/chart.stet).
- Only tested: that the page draws no more than that (ui/blueprint.tests, plan.tests and
  locking.tests), and how far the picture shows (ui/stage.tests).

**A best is only ever replaced by a better one.**

- Proved: a result is kept just when it's the house's first, or has fewer woken, or as many in fewer
  seconds. No other house's best changes (play/bests.stet).
- Only tested: counting a night's result, and storing it, even from two tabs (ui/results.tests).

**Three smaller rules.**

- Proved: a stride never takes the listener to another cell through a wall or a closed door
  (play/walker.stet).
- Proved: walking into a room finds just the players who are in it, and nobody who has been found is
  lost (play/notebook.stet).
- Proved: the roof's mix keeps every band of every player, and turns the sleepers right down
  (play/mixer.stet). How loud the players are as it swells is only tested (play/roof.tests).

Page tests play a whole night with the keyboard, and read back the plan, the levels and the result.
They measure the plan in windows from a phone's to a tablet's. For all 999 houses, it's tested that
no player's mark or name covers another's, however the floors are laid out. The listener's own mark
is drawn over any name that it passes, and so is a padlock.

test/listen.mjs measures the built page's real output in each ear, and as a door opens and closes.
test/night.mjs listens on the roof and in the next house, and checks that a key or a click resumes
sound that the browser has paused. test/roof.mjs measures the swell, and the silence at no volume
before and after a reload. test/sleepers.mjs measures a snore, the pipes and the quiet that follows.
test/locks.mjs measures a rattle, and a door that swings shut. test/reconnect.mjs and
test/silence.mjs drop the connection, look for the message, and get the sound back. test/keys.mjs
presses the number keys. Nobody has yet judged the sound by listening.

## Known limits

- The door's button ignores a tap while another finger holds an arrow. That was seen with emulated
  touch.
- The night goes on while the browser has paused the sound, and the noises that were made meanwhile
  come together when it resumes.
- A request for the sound that hangs shows no message until it fails.
- One damaged best hides them all.
- Keys go by their place, so "E" and "WASD" are wrong on some layouts.
- On the smallest phones, the door's button can overlap a warning or an arrow.
- The listener's mark can hide a padlock.
- The sound says left, right and behind, but not up or down.

## Working on it

    stet run --watch                  # serves the page
    stet prove --thorough
    stet test --thorough --scripts    # needs Node 22.15 or later, and Chromium
    stet accept                       # after changing a type that's stored
    stet release                      # writes the site to site/dist

| In site/src | What it has |
|-|-|
| house/ | The layout, and the generator that digs it |
| acoustics/ | What each band loses, its best route, and where it seems to come from |
| music/ | The tune, its arrangement and the clock |
| neighbors/ | Where the sleepers are, what disturbs them, when they wake and what they lock |
| audio/ | The instruments, the sleepers' voices, the three bands and the two ears, which run on the audio thread |
| play/ | Walking, finding, mixing, and what's kept of a night |
| scene/ | The first-person picture, on a 2D canvas |
| ui/ | The page's state and views |

The page uses Stet's look, icons and dialog. It leaves out these parts:

- widgets/shortcuts, since walking needs keys that are held, and found by their place on the
  keyboard. The other keys go through the same handler.
- widgets/toasts, since the notices are captions in the picture. The warning has to stay for just as
  long as someone stirs, and the message about the sound for as long as there's none, without
  covering a button.
- extra/data_table, since the readout is three fixed lines with nothing to sort or filter.
- extra/zoomable and extra/gestures, since the plan is always shown whole, the arrow keys are
  needed for walking, and a drag only turns the listener.
