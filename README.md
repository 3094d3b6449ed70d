# Only the Blue One

This is a scrapyard crane game that runs in a web page. You swing a magnet and feather its current,
to get the blue one into the crusher without the clutter that wants to come too. The manager's car
is steel like any other, so keep away from it.

There are seven jobs, and then overtime, which has a new heap each time. Each ends with a receipt
and up to three stars. A night shift is six blue ones in one yard, against the clock, for pay.

## Starting it
The game is written in Stet, and needs Node 22.15 or later. Run this in the project's folder, and
then open http://127.0.0.1:8080.

    stet run --watch

`stet test` runs the tests, which need Chromium, and `stet prove` checks the proofs. `stet release`
writes the site to `site/dist`.

## Your first day
Use a wide window, so that the whole yard is in view. The cab, under the yard, gives advice as you
go.

1. The page opens at the work order for First day. If it shows another job, click **All jobs** and
   choose **First day**. Click **Start the job**.
2. Click the sky straight above the middle of the blue car's roof, level with the magnet. Give the
   magnet about eight seconds to get there and settle.
3. Click the car's roof. The magnet comes down, and the cab says "The blue hatchback takes 33% to
   lift."
4. Drag the fader in the cab to about 45%. The car clings, and the cab says "Only the blue one!
   Carry it to the crusher."
5. Click where you did in step 2, and wait for the car to come up.
6. Click the sky at the same height, straight above the sign that says CRUSHER. The car passes over
   the manager's on its way.
7. Wait for the cab to say "Drop it!", and press Space.
8. A few seconds later the receipt comes up, with "Blue hatchback $500" and "Total $500". If you
   took no more than 40 seconds, it has all three stars.

## The rules

### The controls

| To | Keyboard | Mouse or finger |
|-|-|-|
| Drive the trolley and wind the cable | Arrow keys | Click or drag in the yard |
| Raise and lower the current | W and S | The fader, or the wheel |
| Drop everything | Space | The red button |
| Pause, start again, pick a job, mute | P or Escape, R, J, M | The top bar |
| Take a night shift's load again | L | The pause sheet |
| Go on from the receipt | Enter | Its buttons |

- One press of a key acts once, so a held key never closes the sheet that it opened. Only the
  crane's keys, Tab and the keys that scroll or slide go on while they're held.
- W and S go by their place on a US keyboard. Where a layout has a shortcut's letter there, as
  Colemak has R, the key works the crane.
- P, R, L, J and M go by the letter that's typed. A key that types a letter that isn't Latin, or a
  vowel or tone sign of such a script, works the shortcut of its place on a US keyboard.
- The finger that's steering keeps the steering until it lifts, and the magnet goes on to where it
  left off. A touch in the yard that begins meanwhile never steers, and the next new one does.
- Every button works once for each tap, whatever other fingers are down. A finger has to come down
  on it and lift from it. A pinch presses nothing, and can't begin on Drop or the top bar's buttons.
- Leaving the window pauses the game.

### The crane and the magnet
A piece *hangs* if a chain of steel joins it to the magnet, and any other piece in the yard is
*loose*. A loose piece can *ride* on top of the magnet or what hangs, as it would on any shelf.

- While the current is on, the magnet pulls on all the loose steel within 4.8 meters of its face.
  Pieces without iron are never attracted.
- Steel clings to the magnet when it touches, or to a hanging piece if that would give it a hold of
  a kilogram or more. It needs 3% of current to spare, and can't cling again for a moment after it
  falls. A piece that's stuck in the mud takes a current of 75%.
- A piece on the magnet gets the whole field, and any other gets the share that its holder hands on.
  With half the field, it holds on half as hard. A car hands on the least, so clutter on a car goes
  before the car does, and clutter on the magnet's own face usually doesn't.
- A piece hangs on only while its link can bear its own weight and all that hangs below it, and
  anything below it falls with it. A rider's weight doesn't count.
- A swing makes everything heavier. Catch it by moving the way that the magnet leans.
- Overloaded links go one at a time, the weakest first, until the rest can hold. Whole percents
  decide which is weakest, and in a tie the piece that has hung longer goes first. So a car falls
  with clutter that's no weaker than it is. Switching off drops everything.
- Otherwise a piece falls only if it, or one above it, is crushed or torn off. A hard scrape tears a
  piece off, and so can a wild swing in the open air, even with plenty of current.
- The winch stops paying out when the magnet lands, or when a wall begins to topple it. A wild swing
  can still throw it down the safe's shaft on its side, and it can then be pulled out.

### Flags, tags and advice
- Each hanging piece puts a flag on the fader, at the least current at which it would still hang if
  you dipped to it now. A swing moves the flags up. To shed clutter, ease down past its flags, and
  stop short of the blue one's.
- Pieces that would fall together have the same number, and equal numbers share a flag. No number is
  partly covered. If there isn't room for all, the blue one's and the highest always show, and a
  screen reader hears every piece's.
- In the yard, the blue one and the first piece to go are tagged with their numbers. A tag turns red
  when its piece has less than 5% to spare. It covers no hanging piece, and no other tag.
- When the cab calls for a dip, it names the piece that takes the others down. It warns of clutter
  that's no weaker than the blue one, and of a rider once the blue one is all that hangs.
- If any hanging piece is within 2 meters to the side of the crusher or the manager's car, at any
  height, the cab doesn't say to shed clutter or set it down. It names whichever is more nearly
  below, and says to move clear first. A manager's car that hangs doesn't count. The 2 meters don't
  allow for a piece that's thrown as the crane moves, or that bounces further.
- Only "Drop it!" promises a clean drop. After "ease below … to drop only the blue one", the blue
  one may miss the crusher or hit the manager's car, and a rider may go in too.

### Pay, stars and the receipt
- The receipt lists each crushed piece once, in the order that it went in. A blue one pays $500, and
  anything else is charged for.
- The manager's alarm goes off if the car is touched or rolls 20 cm. That costs $150, once in a job,
  and is listed apart from what was crushed.
- A job has a star for crushing only the blue one, one for leaving the manager's car alone, and one
  for finishing in time. There are no stars without the blue one.
- Every job is open from the start, and the browser keeps your best result for each.
- An overtime heap isn't promised to allow three stars. Starting again sets out the same heap, and
  choosing Overtime on the board sets out another.

### How a job ends
- A job begins to end when its blue one is crushed, or at Clock out on the pause sheet. One that's
  abandoned before then gets no receipt.
- The crane takes orders for two more seconds. Then its motors stop, and its current stays as it is.
- The ending waits for every loose piece to be at rest and clear of the pit, but not for anything
  that hangs. It lasts eight seconds at most, and the receipt has what fell in by then.
- During the ending, pausing, starting again, opening the board or leaving the window skips to the
  receipt.

### The night shift
A night shift follows a job's rules, apart from these.

**Picking one**
- Shifts are numbered from 1 to 9999, and the number alone decides the yard and what's in each load.
  Shift 1 can be cleared for the full $3,000, and the others aren't promised to allow that.
- The board opens the shift last started, or else shift 1. Opening one doesn't count as starting it.
- The work order has a field for another number, and opens each good one as it's typed. A number is
  digits alone, and spaces around it or zeros before it are ignored. While the field is refused,
  Enter and Escape do nothing.
- While shift 12 is open the address has `?shift=12`, which is how to share it. A bad number is
  taken out of the address.

**The loads**
- Six loads come, and the first is there at the start. Each is a blue car and four or five pieces of
  clutter, at least three of them steel.
- Crushing a blue one brings the next load two seconds later, or as soon after that as the magnet
  and all that hangs are wholly right of the wall.
- A load is tipped left of the wall, on whatever lies there. Its car sinks in the mud if there's
  enough bare ground, with no piece on it or over it, and otherwise lies on top of the heap.
- The car has steel at both ends. It goes where that steel has bare ground too, or failing that
  wherever it fits itself, and the steel then lies on what's there.
- Each load resets the alarm, from where the manager's car then stands. If the car is still being
  touched or moved, the alarm goes off again, so a piece that's left on it costs you with every
  load.

**The end, and the pay**
- The shift begins to end at 4:00, at Clock out, or when the sixth blue one or the manager's car is
  crushed, and no more loads come after that. Only 4:00 and the sixth blue one stop the clock.
- There's one receipt for the whole shift, and the top bar always shows what it would total. Its
  alarms always have their count, even "×1". With no blue one crushed, it offers "Try again" and no
  "Next shift", as a job's does.
- The browser keeps a best result for each number, in which more pay wins, and then less time. A
  loss can be a first best. A shift that's abandoned, or has no blue one crushed, saves nothing.

### Taking a load again
In a night shift, L or "Take this load again" puts the scrap and the manager's car back as they were
when the present load came.

- The clock, the load's number, the pay and the alarm stay as they are. It's free, it can be used
  any number of times, and the shift can still be a best.
- The crane comes back still. The trolley is where it was, the motors are stopped, and the magnet is
  straight below, with the current, the hanging pieces and the riders that it had. Something too
  wide to hang straight at an end of the yard leans on that end.
- The magnet is then raised just until it and all that it carries are half a meter clear of
  everything, the ground and the mouth of the pit included, and the field reaches no loose steel. It
  stops at the top of the cable, clear or not.
- That goes by where things are. Whatever was flying, falling, rolling or leaning on the crane when
  the load came goes on moving, and can meet the magnet or its field, or set off the alarm.
- If the manager's car was hanging, it hangs again. It set off the alarm as the load came.
- What has been crushed since the load came stays crushed, and stays on the receipt. What lay on
  such a piece or hung below it falls, and is charged for as usual if it lands in the crusher or on
  the manager's car.
- Between a blue one's crushing and the next load, the last load can still be taken again, without
  its blue one. The two seconds' wait isn't begun again. In load 1 that puts the crane left of the
  wall, so the next load waits for it.
- L lets go of any held key or pointer, as starting again does. Once the shift has begun to end, it
  skips to the receipt. It does nothing in a job, in overtime, or while a sheet is up.

### What the screen shows
- An arrow bobs over the blue one unless it's hanging. The clock turns red once a job's time is
  past.
- A night shift's sky is dark, with no sun and no blue in it, and the fence and the ground stay lit.
  The scrap, the cable, the tags and the markers are as easy to see as in a job, and the cable, the
  magnet, the tags and the tires have pale edges.
- On a narrow screen the view follows the trolley, and a shift's load and pay take the place of the
  game's name in the top bar.
- While the blue one, the manager's car or the crusher is wholly out of view, a marker names it at
  that side. Markers cover neither each other nor the scrap on the ground, and a crushed piece has
  none.
- On a phone on its side, from 568 by 320 up, the yard has at least half of the screen's height.

## Limits
- A job that's started with Escape as the first key is silent until a piece clings.
- When the browser's store is full, the notice's "Dismiss" is hard to read while a sheet is up.
- Stet's pages are experimental. This one has been tried only in Chromium, with emulated touches and
  made-up key events for other keyboard layouts.

## What's proved, and what's only tested
These are proved, whatever the player does:
- **Chains.** Every hanging piece is joined to the magnet, by links that get their share of the
  field and can bear all that's below them. Links go weakest first, and only by weight, tearing or
  crushing. The physics has a joint for each link, and no others.
- **Dips.** At the same swing, every flag is exact, and a dip in stages ends as a sudden one does. A
  car on the magnet that could hold on alone stays on, if each piece of its clutter would let go
  sooner by itself.
- **The field.** No piece without iron ever hangs or is pulled, and the physics is given a force for
  every loose piece of steel in reach.
- **The receipt.** The crusher takes just the pieces that end a step among its teeth, and gives none
  back. Each leaves the yard then, is off the magnet by the next step, and has one line on the
  receipt. The total is their prices plus the alarms.
- **The ending.** It begins, and the clock stops, when the rules say. Nothing puts it off, and it
  takes two to eight seconds. It isn't over early while a loose piece that's out of the mud is
  moving or is over the pit, and the page finishes a job only once it's over.
- **Loads.** At most six come, in the shift's own order, and none during the ending. There are never
  two blue ones in the yard. Each load resets the alarm, which is charged for at most once a load.
- **Taking a load again.** At that moment the clock, the load's number, the receipt and the alarm
  don't change, and the motors, the magnet and all that still hangs are stopped. The trolley's
  place, the current, the chains, the waits before pieces can cling or be lifted, and every
  uncrushed piece that the crane wasn't carrying are as they were when the load came.
- **Best results.** Saving one never lowers a job's stars. A shift's best changes just when the
  rules say, and no other shift's is touched.
- **The fader and the keys.** Given a number's width, the numbers don't overlap, the blue one's and
  the highest show, and any other is left out only for want of room. No key of the crane is a
  shortcut too.

Two rules are checked on every call instead. A load is taken again only in a night shift that isn't
ending, and no job is opened while the last is still owed its receipt. The proofs don't rule out a
crash, since indexes and overflow are checked at run time wherever they can't be proved safe.

The other rules are only tested. They include:
- How the bodies move, that none slips out of the yard, and what counts as moving, riding or torn
  off.
- Each kind's weight, grip and share of the field, how much a swing adds, how the field's reach is
  measured, the size and direction of each pull, and that touching steel is picked up.
- Where the teeth are, each price, when the alarm goes off, and which stars are earned.
- What's in a load, that it comes when it should, where it lands, and that it's inside nothing else.
- Where L leaves the magnet, and all that happens in the seconds after.
- The cab's advice, the keys, fingers and buttons, all that the page shows, and what the browser
  keeps.

Tests also follow the first day's steps above, win three stars in each of the seven jobs, clear
shift 1, and show that the dip matters in most shifts. No test listens to the sound, or reads the
words on the canvas.

## The code
Everything is in `site/src`. The first three folders have no vars or views.

| Place | What it has |
|-|-|
| `rules/` | The pieces, the chains, the crusher, the receipt, shifts and best results, in whole numbers |
| `physics/` | Rigid bodies, contacts, pins and a cable, which know nothing of magnets |
| `yard/` | The crane, the field, the jobs, the loads and the cab's advice, which join those two |
| `picture/` | The drawing, and where its tags and markers go |
| `fader` | Which numbers the fader has room for |
| `game`, `controls`, `hotkeys`, `taps`, `sound` | The page's state, its keys and its touches |
| `app`, `stage`, `cab`, `work_order`, `receipt_slip`, `board` | The views |

To see how a job runs, read `yard`, `stepping` and `ending` in `yard/`. Then `shift`, `tipping` and
`retaking` have what a night shift adds. The tests' shared helpers are in `driver.tests` for the
page, and in `operator.tests`, `job.tests` and `yard.tests` for the yard.

Of Stet's parts the page uses the look, icons, dialogs, tooltips and shortcuts. The crane's keys
aren't shortcuts, since they're held and their release matters. The receipt doesn't use
extra/data_table, since it's a till roll in the order that things fell, with nothing to sort, filter
or select. Toasts would cover the yard, so the cab has one line of advice.
