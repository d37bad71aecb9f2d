# The Band Downstairs

This is a game that you play by ear, in a web page. It's 2 a.m., and five musicians are playing one
tune in five rooms of a dark apartment building. You put on headphones, and walk the halls and
stairs until you've found them all. Then they play together on the roof. The page makes its own
sound and pictures, and loads no samples or images.

## Starting it

You need Stet, and Node 22.15 or later. Run this in the project's folder, and open the address that
it prints:

    stet run

Stet's pages are experimental, and this one has been tried only in Chromium. Its sound needs https
or localhost.

## Playing

Low notes come through the floors while high notes take the stairs, so one instrument can seem to be
in two places. Follow the highs, and walk into a player's room to find them.

| To | Use |
|-|-|
| Walk and turn | The arrow keys, or the arrows on the screen. W and S walk too, and A and D step sideways |
| Look round | Drag the picture |
| Open or close a door | E, or the button that appears |
| Listen for one player | Their card, or 1 to 5 on the top row or, with Num Lock on, the number pad. Choose them again to hear everyone |

Listening for a player turns them up and the others down, and hints show how their sound is reaching
you. **Ears only** hides those hints. The plan marks each player you've found, and draws the routes
that one of them is heard by.

There are 999 houses, and a link such as `?house=12` always leads to the same one. For a harder
night, turn on the street's **Power cut** switch. The house is then dark, and three neighbors are
asleep in it, so shut the players' doors behind you and keep out where you hear snoring.

### An example: finding Mina in house 12

1. Run `stet run`, and open <http://127.0.0.1:8080/?house=12>.
2. Choose **Put on headphones and go in**, or **Start again** if you've been there before. You're in
   the hall of floor 4.
3. Press 2 to listen for the drums. The hints say "Highs through a closed door", and point ahead.
4. Hold W, and let go as soon as a button says "Open the door". That takes under a second.
5. Press E. The drums get louder, and the hints say "Highs through an open door".
6. Hold W and D together, which takes you through the doorway on your right. The page says "You
   found Mina, on the drums" and "1 of 5 found".

## What must always hold

1. Each band of pitch arrives by the route that weakens it least.
2. Closing a door never makes that route louder, and never disturbs a sleeper, whether the listener
   closes it or a neighbor locks up.
3. All five players stay on the same beat of the same bar.
4. Every player's room can be reached on foot, whoever has been woken.
5. Every house's power cut can be finished on foot with nobody woken.
6. Only a woken neighbor's front doors are ever locked, and only while the power is off.
7. Until the power is back, the plan gives away nothing about a place where the listener hasn't
   been.
8. An ordinary night shows and plays nothing of a power cut. Its lamps are lit, it has no sleepers,
   beds or locks, and its roof gives no best.
9. Carrying on gives the same night. A reload may lose a second of walking and time, but never a
   player found, a door worked or a neighbor woken in the night last played.
10. Looking at other houses from the street, going up to the roof or leaving a tab alone never loses
    that night.

## What's proved

The proofs cover the rules, and not the page that uses them. None covers what's drawn or the sound
that comes out, or shows that the page never hangs or stops with an error. The files are in
site/src.

- **Routes.** Sound can cross every opening, door, wall and floor between two cells, and nothing
  else, so each player has some route to the listener. In the table of losses, an open door is like
  open air, and anything solid takes more (acoustics/transmission.stet). Each band of each player
  and sleeper arrives just once, by a route from them to the listener's cell. Its loss is the sum of
  its steps, no other route loses less, and its hint names something on it (acoustics/hearing.stet).
- **The mix.** It has each arrival once, at a gain that depends only on its loss and on who is being
  listened for. The roof's keeps every band of every player, and turns the sleepers right down
  (play/mixer.stet).
- **Closing doors.** Whichever are closed or locked, each arrival loses at least as much as before,
  and a bed that was undisturbed still is (acoustics/hearing.stet and neighbors/).
- **The beat.** The clock gives all five their notes from the same moment of the same bar. It never
  skips or repeats a moment, or drifts from the amount of sound that's been made. A change of mix or
  a sound effect can't move it or end a note (music/conductor.stet and audio/engine.stet).
- **The house.** Leaving out furniture and locks, a chain of openings, doorways and stairs leads
  from the start to each player, and back. It's checked on every call that a new cell goes in a free
  spot beside an earlier one, and proved from those checks that no two overlap (house/).
- **Walking.** A stride never takes the listener to another cell through a wall or a closed door
  (play/walker.stet). Walking into a room finds just the players in it, and loses nobody who has
  been found (play/notebook.stet).
- **Sleepers.** A bed is disturbed, and its sleeper wakes, just when [their rules](#the-sleepers)
  say. They then stay awake while the power is off (neighbors/disturbance.stet and slumber.stet).
- **Locks.** A door is locked just when the power is off, it swings from a hall into a woken
  neighbor's apartment, and the listener isn't in there (neighbors/locks.stet).
- **The dark plan.** The list of places that it may draw has just the halls and stairs walked, the
  rooms entered, and the doors beside those (play/chart.stet).
- **Carrying on.** A stored night that's been read is accepted just when it's for this house, names
  only cells and doors that are there, has a sleeper for each bed, and passes a check of room to
  stand. The listener's cell is then joined to the start (play/bookmark.stet). Just its cells count
  as explored, and just the players in their rooms as found (play/notebook.stet).
- **Bests.** A result is kept just when it's the house's first or [beats its best](#the-end), and no
  other house's best changes (play/bests.stet).

## What's only tested

- **The page.** It gives each rule the right facts, and acts on the answer. Those facts are the
  house, the open doors, where the listener is, who's awake, whether the power is off, and the time.
  Tests play whole nights, and read back the picture, the plan, the hints, the warnings, the locks
  and the result. They also check what's saved and when, which of several tabs is kept, and that a
  repeated press loses no night (ui/).
- **Losses.** Each has the right size, and each step gets the right one for its band and the open
  doors, which the proofs about doors and sleepers rest on. A plain model works out the routes and
  the hints' words again in generated houses (acoustics/survey.tests).
- **The sound.** A route gets the right level and direction, and more loss never gives more gain. In
  the samples, closing a door takes just the added loss from someone who faces the sound, with no
  swell on the way, and leaves alone a route that doesn't pass it (play/doors.tests). The band
  swells as it should on the roof (play/roof.tests).
- **Timing.** Each player comes in during the block of 128 samples that has their beat, while the
  mix keeps changing. That's checked through the whole tune at four sample rates, and for two bars
  at three higher ones, of which the highest is allowed two thirds of a millisecond. A note swells
  and stops on time, and nobody sits out a bar (audio/ and music/).
- **All 999 houses.** The generator finishes, no way between two cells has a drop in it, and every
  apartment's rooms can be shut. From every cell, the highs come by a way that can be walked. A
  simulated listener who follows them gets past the furniture and doors to each player, and to all
  five in one shuffled order (play/search.tests). No player's mark or name covers another's.
- **All 999 power cuts.** The beds are where they should be, all are undisturbed with the doors
  shut, and one open apartment disturbs each (neighbors/beds.tests). A simulated listener who shuts
  each door, taking three seconds over it, finds all five and wakes nobody (play/tiptoe.tests).
  Every sleeper's front door swings inward, so no lock is missed. With everyone awake, all five
  can be reached from every cell, and the highs lead nobody in the halls through a locked door
  (neighbors/locks.tests).
- **Snores.** Outside a sleeper's shut door, the loudest second of a snore is louder than the whole
  band's average. That's measured in four houses, and estimated for all 999 (play/snores.tests).
- **Generated cases.** Someone who blunders about, at any frame rates, has room to stand and can
  walk away (play/walker.tests). Their night is accepted, and has the same routes and mix
  (play/bookmark.tests). The highs lead to the players from any cell with any doors open, and from
  any spot that a stored night may carry on at (play/search.tests).
- **The built page.** The scripts in test/ measure its real output in Chromium: each ear, the doors,
  the locks, the sleepers, the volume and the roof. They check that the tune never pauses or
  restarts for the roof or the plan, and that the sound comes back after a pause or a lost
  connection. They also try the number keys and Back.

Nobody has yet judged the sound by listening.

## The other rules

### The sound

- The building is a grid of two-meter cells. Lows, mids and highs each lose a set amount in air, and
  at a wall, a floor or a closed door. Where no room was built, the house is solid and carries no
  sound.
- The players share one score and one clock. Sound takes no time to cross the building, so a distant
  player doesn't lag.
- Rule 2 is about the route, and not about each ear. The listener's head dulls what's behind it or
  on its far side, which they need to steer by. So a new route from another direction can be clearer
  in one ear, or in both, by just what turning would have given it. In house 9, one door sends the
  drums' highs from behind to ahead at the same loss, and both ears gain about 5 dB. In house 3, one
  ear gains 8.
- The hints name the most telling thing on a route: a floor or a ceiling, or else a wall, stairs or
  a door. If a route goes both down and up, they name the last floor or flight that it crosses.
- On each trip to the roof, the band swells over three seconds from what you were hearing. Going
  back inside or to another house gives the indoor mix at once.
- Starting the sound takes one more request, which is made as you go in. If the sound doesn't start,
  a message says so indoors, on the large plan and on the roof, until the band is playing. It names
  the connection if that request failed, and otherwise the browser. On an upright phone it's a bar
  along the top of the window, which the page scrolls under.
- Any key, click or tap tries the sound again, or resumes it if the browser has paused it, and
  leaves the night as it was.

### The screens

- The street's **Try another house** stays in the window's corner and keeps the focus, so the same
  press always shows another street. On a street that has just been loaded, Enter goes in or carries
  on.
- Every way of going indoors begins with the whole picture on the screen.
- In a window under 1200 pixels wide or 720 high, **Show the plan** fills the window with it, and a
  tap anywhere or Escape puts it away. The band and the clock go on meanwhile. If the window is
  wide, floors 2 and 1 are to the right of 4 and 3.
- Names on that large plan are in type of at least 11 pixels from 667 by 375, or 360 by 700, upward.
  A smaller window still gets the whole plan, in smaller type, as does one that also has to say that
  there's no sound.
- No player's mark or name covers another's. The listener's own mark is drawn over any name that it
  passes, and so is a padlock.
- Repeating the press that went up does nothing on the roof. The focus is on its heading, a Tab away
  from the buttons. The spot that was pressed, to 32 pixels all round, takes no press until it's
  been left alone for a second. The rest of the roof works at once.

### A power cut

- The street's switch makes any fresh night a power cut, in the same house and with the players in
  the same rooms. A link such as `?house=12&power=cut` turns it on, and the address follows the
  switch. Carrying on a night of the other kind changes neither. The roof's **Try another house**
  keeps the kind of the night that was just played.
- The picture fades to black at about three meters, and no lamp works. A found player's room is
  candlelit, and so shows from any distance. There are no hints or meters, whatever Ears only says.
- On its four blank floors, the plan has only the listener, the players found, and the stretches
  walked and rooms entered, with their walls and doors. It draws no routes and no beds.

#### The sleepers

- The three are on three floors, in apartments with no player, and the house number decides where.
  Each can be disturbed by leaving one player's apartment open, so each bed is in a room off the
  hall: a parlor, or failing that a kitchen. It takes the place of a piece of furniture.
- A snore travels as a player's sound does, and is turned down while you listen for a player.
- A sleeper is disturbed while any player's highs lose less than 18 dB on the way to the bed. They
  mutter, and the screen says that someone is stirring, even over the large plan.
- Eight seconds of that without a break wakes them, and so does walking into their room. They bang
  on the pipes, which is heard alike all over the house, and the screen names their apartment for
  five seconds. They then stay awake and silent.
- Both warnings stay in sight, however the page is scrolled.

#### The locks

- A neighbor who wakes locks their front doors, which are the one or two between their apartment and
  the hall. One that's open swings shut, with the usual sound, however far off it is. They neither
  shut nor lock the doors between their own rooms.
- Nobody is locked in, since that would break rule 4. While the listener is anywhere in that
  apartment, its doors open and close, and the neighbor locks up as soon as they step out into the
  hall.
- A locked door doesn't open, and stops sound just as a shut one does. Its button says "Locked", and
  which side it's on. The button or E rattles the handle, which disturbs nobody and doesn't count as
  a door opened.
- The plan puts a padlock on each locked door that it shows, whether or not it's been tried. A lock
  never adds a door to the dark plan.

#### The end

- Finding the fifth player brings back the lamps, the hints and the whole plan, with the beds
  marked. The doors that were locked stay shut until they're opened.
- Nobody stirs or wakes after that, and whoever was woken still counts as woken. Those still asleep
  snore on, but not on the roof.
- Each house's best power cut is the one with the fewest woken, and then the fewest whole seconds. A
  tie keeps the older. It counts from the moment that the fifth player is found, in any tab.
- A house's best is shown on its street, and on its roof after a power cut. The roof calls a best
  new for the night that set it, until another beats it.

### What's remembered

- The browser remembers one night, the one in which you last went in, walked or worked a door. Doing
  any of those replaces the saved night at once, even if the clock has been set back. Starting again
  and going back inside from the roof count as going in, and walking into a wall counts as walking.
- Nothing else replaces it: not being shown again, time passing, what a neighbor does, turning or
  rattling a locked door. So a night in another tab, or one that Back returns to, plays on unsaved
  meanwhile.
- It keeps where you stand and face, the open doors, who's been found, what's been explored, the
  time, and the doors counted for the result. Of a power cut, it also keeps who's awake and how long
  each sleeper has been disturbed. It doesn't keep who you were listening for, so a night carries on
  with everyone heard.
- That house's link, or an address that names no valid house, opens on its street. The street says
  what kind of night it is and how many have been found, and offers **Carry on** and **Start
  again**.
- Time doesn't run on the street or while the page is closed, and nor do the sleepers' counts. A
  finished night carries on indoors, with its result unchanged.
- A stored night that names no sleepers, as one from an older page does, is an ordinary one.
- The locks aren't stored, since they follow from who's awake and where the listener stands. If an
  older page saved a door as open that should be locked, the night carries on with it already
  locked, without a sound.
- If what's stored can't be read, or names a place or a door that the house doesn't have, the street
  offers a fresh night. If the browser won't store anything, the page plays on without saying so.
- The bests are stored apart from the night, so neither is lost with the other.
- Volume and Ears only are remembered, for all houses alike, and the roof has the same Volume as
  indoors.
- It's all in the browser's local storage, so a browser that's killed outright, rather than
  reloaded, may lose what it hadn't yet written to disk.

## Known limits

- The door's button ignores a tap while another finger holds an arrow. That was seen with emulated
  touch.
- The night goes on while the browser has paused the sound, and the noises that were made meanwhile
  come together when it resumes.
- A request for the sound that hangs shows no message until it fails.
- One damaged best hides them all.
- Keys go by their place, so "E" and "WASD" are wrong on some layouts.
- On the smallest phones, the door's button can overlap a warning or an arrow.
- The listener's mark can hide a padlock.
- The sound says left, right and behind, but not up or down.

## Working on it

    stet run --watch                  # serves the page, and follows each edit
    stet prove --thorough
    stet test --thorough --scripts    # needs Chromium
    stet accept                       # after changing a type that's stored
    stet release                      # writes the site to site/dist

| In site/src | What it has |
|-|-|
| house/ | The layout, and the generator that digs it |
| acoustics/ | What each band loses, its best route, and where it seems to come from |
| music/ | The tune, its arrangement and the clock |
| neighbors/ | Where the sleepers are, what disturbs them, when they wake and what they lock |
| audio/ | The instruments, the sleepers' voices, the three bands and the two ears, which run on the audio thread |
| play/ | Walking, finding, mixing, and what's kept of a night |
| scene/ | The first-person picture, on a 2D canvas |
| ui/ | The page's state and views |

In ui/, night.stet holds the night as the one Bookmark that's saved. Every night begins in
screens.stet, and walking.stet, doors.stet and neighbors.stet play it. The page tests share
ui/driver.tests, and the scripts share test/support/driver.mjs.

The page uses Stet's look, icons and dialog. It leaves out these parts:

- widgets/shortcuts, since walking needs keys that are held, and found by their place on the
  keyboard. The other keys go through the same handler.
- widgets/toasts, since the notices are captions in the picture. The warning has to stay for just as
  long as someone stirs, and the message about the sound for as long as there's none, without
  covering a button.
- extra/data_table, since the readout is three fixed lines with nothing to sort or filter.
- extra/zoomable and extra/gestures, since the plan is always shown whole, the arrow keys are
  needed for walking, and a drag only turns the listener.
