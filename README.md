# Only the Blue One

A scrapyard crane game on a 2D canvas. Swing the magnet, feather its current, and get the blue one
into the crusher without the clutter that wants to come too, and without upsetting the manager,
whose car is steel like any other. There are seven jobs, and then overtime, which has a new heap
each time. Each ends with a receipt and up to three stars, and the browser keeps your best. A night
shift is six blue ones in one yard, against the clock, for pay.

It's written in Stet. Stet's pages are experimental, and this one has been tried only in Chromium.

    stet run --watch    # serves it at http://127.0.0.1:8080, and needs Node 22.15 or later
    stet test           # the page's tests need Chromium
    stet prove
    stet release        # writes the site to site/dist

## How to play

| To | Keyboard | Mouse or finger |
|-|-|-|
| Drive the trolley and wind the cable | Arrow keys | Click or drag in the yard |
| Raise and lower the current | W and S | The fader, or the wheel |
| Drop everything | Space | The red button |
| Pause, start again, pick a job, mute | P or Escape, R, J, M | The top bar |
| Take a night shift's load again | L | The pause sheet |
| Go on from the receipt | Enter | Its buttons |

Each hanging piece puts a flag on the fader, at the least current at which it would still hang if
you dipped to it now. Pieces that would fall together have the same number, and when the cab calls
for a dip, it names the one that takes the others down. Ease down past the clutter's flags, and stop
short of the blue one. A swing makes everything heavier and moves the flags up, so catch it by
moving the way that the load leans.

## The night shift
- Shifts are numbered from 1 to 9999, and the number alone decides the yard and what's in each load.
  The board opens the shift last started, or else shift 1, and the work order has a field for
  another. While shift 12 is open the address has `?shift=12`, which is how to share it.
- Six loads come, and the first is there at the start. Each is a blue car and four or five pieces of
  clutter, at least three of them steel.
- Crushing a blue one brings the next load two seconds later, or as soon after that as the magnet
  and all that hangs are wholly right of the wall.
- A load is tipped left of the wall, on whatever lies there. The car sinks in the mud wherever
  there's enough bare ground, with steel at its ends, and otherwise lies loose on the heap.
- Prices are as in a job. Each load resets the alarm, from where the manager's car then stands.
- The shift begins to end at 4:00, at Clock out, or when the sixth blue one or the manager's car is
  crushed. It then ends as a job does, and no more loads come. Only 4:00 and the sixth blue one stop
  the clock.
- There's one receipt for the whole shift, and the top bar always shows what it would total.
- The browser keeps a best result for each number: more pay wins, and then less time. A shift that's
  abandoned, or has no blue one crushed, saves nothing.
- "Take this load again" puts the scrap and the manager's car back as they were when the present
  load came. The clock, the load's number, the pay and the alarm stay as they are. It's free, it can
  be used any number of times, and the shift can still be a best.
- The crane comes back still: the trolley where it was, the motors stopped, and the magnet straight
  below, with the current and the pieces that it had, and any that rode on top.
- It's then raised just until it and its load are half a meter clear of everything, the ground and
  the mouth of the pit included, and the field reaches no loose steel. That rule has these limits:
  - It stops at the top of the cable, clear or not.
  - A load that's too wide to hang straight at an end of the yard leans on that end.
  - It goes by where things are. What was flying, falling or rolling when the load came goes on,
    can meet the magnet or its field, and can set off the alarm. So can what leaned on the crane.
  - If the manager's car was hanging, it hangs again. It set off the alarm as the load came.
- What has been crushed since that load came stays crushed, and stays on the receipt.
- Once the shift has begun to end, L skips to the receipt. In a job or in overtime it does nothing.
- The sky is dark, and has no sun. The scrap, the cable, the tags and the markers are as easy to see
  as they are in a job.

## The rules that it keeps
The proofs cover the yard's rules. That the keys, fingers and buttons do what they should, that the
page shows the right things, and that the browser keeps a result are only tested. Touches are only
emulated. Nor do the proofs rule out a crash: indexes and overflow are checked at run time wherever
the compiler can't prove them safe.

**A piece hangs on only while its chain can bear the load, and anything below it falls with it.**
These are proved, in `rules/chains.stet` and `yard/magnet.stet`:
- Every hanging piece is joined to the magnet, directly or through other hanging pieces.
- Every link can bear its own piece and all that hangs below it, at the present current and swing.
  That's its whole load: a piece that only rides on top doesn't count.
- A piece on the magnet gets the whole field, and any other gets the share that its holder hands on.
  A piece with half the field holds on half as hard. Any loose steel may cling to a hanging piece,
  if that would give it a hold of a kilogram or more.
- Every hanging piece has a flag. At the same swing, a dip to its flag keeps it, and any deeper dip
  drops it.
- Overloaded links go one at a time, the weakest first, until the rest can hold. So at the same
  swing, a dip in stages ends as a sudden one does. A car on the magnet that could hold on alone
  stays on, if each piece of its clutter would let go sooner by itself. Switching off drops all.
- Otherwise a piece falls only if it, or one above it, is torn off or crushed.
- The physics has a joint for every link, and no other joints.

Each kind's weight, grip and share of the field, how much a swing adds, when a piece is torn off,
and that touching steel is picked up, are only tested. So is how the bodies move: tests drive the
crane carelessly, check at every step that the joints hold and that the field alone keeps nothing in
the air, and then hoist the magnet clear.

**The magnet pulls on all the steel nearby, and pieces without iron are never attracted.** It's
proved that no piece without iron ever hangs, and that no force of the field is on one. It's also
proved that while the current is on, the physics is given a force for every loose piece of steel
within 4.8 meters of the magnet's face, however many there are. Measuring that distance, the size
and direction of each force, the pull of a hanging piece, and turning forces into movement are only
tested.

**The receipt lists each crushed object exactly once.** These are proved, in `yard/yard.stet` and
`rules/receipt.stet`:
- The crusher takes every piece that ends a step among its teeth, and no other. It gives none back.
- A piece leaves the yard just when the crusher takes it, and is off the magnet by the next step.
- The receipt has one line for each piece that has left, in the order that they were taken, and none
  for anything else. Its total is their prices plus any charge for the alarm.

Where the teeth are, each price, when the alarm goes off and which stars are earned are only tested.
Tests read the page's receipt line by line for up to ten lines, and scroll through one of 25 on a
phone.

**A night shift never has two blue ones in the yard, and loses nothing.** The rules above hold for
every piece that has come. These are proved too, in `yard/yard.stet` and `yard/tipping.stet`:
- At most six loads come, in the shift's own order whatever is done in the yard, and none once the
  shift has begun to end. Each has one blue one, and all the earlier blue ones have been crushed.
- A piece that has come is either still in play or on the receipt once.
- The alarm is charged for at most once a load, and each load resets it.
- Apart from pauses, only 4:00 and the sixth blue one stop the clock.
- The ending begins at 4:00, at Clock out, or when the sixth blue one or the manager's car is
  crushed, and at no other time.
- A result becomes a shift's best just when it has a blue one and beats any best so far, on pay and
  then on time. No other shift's best is touched. That's in `rules/records.stet`.

What's in a load, that it comes when it should, where it lands, and that it's inside nothing else are
only tested. So are that no piece slips through the ground or out of the yard, that a reset alarm
measures from where the car stands, and picking a shift by its number. Tests show that the dip
matters in at least 90 of shifts 1 to 100, and clear shift 1 for $3,000 on the page. Other shifts
aren't promised to allow full pay.

**Taking a load again never wins back time, and gives nothing back from the crusher.** These are
proved, in `yard/retaking.stet`, `yard/steadying.stet` and `yard/yard.stet`:
- At the moment that it's used, the clock, the load's number, the receipt and the alarm don't change.
- The trolley's place, the magnet's current and chains, and every piece that hasn't been crushed
  and that the crane wasn't carrying are just as they were when the present load came, however often
  it's used.
- At that moment the motors are stopped, and neither the magnet nor anything that still hangs from
  it is moving.

Nothing is proved about the seconds that follow. That the magnet is straight below, how far it's
raised, that it stays still, and that it doesn't set off the alarm are only tested. So is telling
which pieces ride on it.

That a load is only taken again in a night shift, and before its ending, is checked on every call. The
night sky is only tested, by a few pixels of the sky, the scrap, the cable, a tag and the markers.

**A job that begins to end comes to its receipt, and waits for what's still falling.** It's proved
that crushing a job's blue one or clocking out begins the ending, that nothing puts it off, and that the
job is over two to eight seconds later by the yard's clock. Before the eight are up, it's never over
while a loose piece is moving or is over the pit, and the page finishes a job only once it's over.
Each time a job is opened, the page checks that the last one isn't still owed its receipt. What
counts as moving, and that the last drop that can be made by hand lands in time, are only tested.

**The fader's numbers can be read.** It's proved, in `fader.stet`, that they're at least a number's
width apart, that the blue one's and the highest are among them, and that any other is left out only
for want of room. Measuring that width, and placing the numbers, the tags and the markers, are only
tested.

It's also proved that saving a result never lowers a job's stars, and that no key of the crane is a
shortcut too, on any keyboard layout. Tests try other layouts only with made-up key events.
That a job's better result is saved is only tested, and so is the cab's advice, including that a
load goes in cleanly whenever it says "Drop it!", and that it calls for no dip close to the crusher
or the manager's car. A test plays each of the seven jobs to three stars with the levers and the
dial that a player has. An overtime heap isn't promised to allow three stars, and is tested only for
a quiet start. No test listens to the sound.

## Where the brief was silent
- The field weakens down a chain, most of all through a car. So clutter on a car goes before the car
  does, and clutter on the magnet's own face usually doesn't.
- Whole percents decide which link is weakest. If two tie, the piece that has hung longer goes
  first, so a car falls with clutter that's no weaker than it is. The cab warns of that.
- A load is close to the crusher or the manager's car if any of it is within 2 meters to the side,
  at any height. The cab then doesn't say to shed clutter or set it down. It names the one that the
  load is more nearly over, and says to move clear first. The rule doesn't allow for a piece that's
  thrown from a moving load, or that bounces further. A manager's car that hangs doesn't count.
- A piece clings only with 3% of current to spare, and can't cling again for a moment after it
  falls. One that's in the mud takes 75%.
- A piece that's scraped hard against something is torn off. A wild swing can tear one off in the
  open air too, even with the current well above its flag.
- Only "Drop it!" promises a clean drop. "Ease below … to drop only the blue one" doesn't: the blue
  one may miss the crusher or hit the manager's car, and a piece that's riding on it may go in too.
- A loose piece can ride on top of a load, as it would on any shelf. The cab warns of that once the
  blue one is all that hangs.
- The winch stops paying out when the magnet lands, or when a wall begins to tip it over. A wild
  swing can still throw it down the safe's shaft on its side, and it can then be pulled out.
- A job begins to end when its blue one is crushed, or at Clock out on the pause sheet. The crane
  takes orders for two more seconds, and then its motors stop and its current stays as it is.
  Pausing, starting again, opening the board or leaving the window then skips to the receipt.
- An ending waits for every loose piece to be at rest and clear of the pit, but lasts eight seconds
  at most, and doesn't wait for a hanging load. The receipt has what fell in by then.
- A job that's abandoned before it begins to end gets no receipt. Clock out is the way to get one.
- The blue one pays $500, and anything else is charged for. The manager's alarm goes off if the car
  is touched or rolls 20 cm, and costs $150, which is listed apart from what was crushed.
- There are no stars without the blue one. Every job is open from the start.
- A shift's number is digits alone, and spaces around it or zeros before it are ignored. Each good
  number opens its shift as it's typed. While the field is refused, Enter and Escape do nothing.
- Opening a shift doesn't count as starting it. A bad number is taken out of the address.
- Ground is bare if no piece is on it or over it. A car goes where the steel at its ends has bare
  ground too, or failing that wherever it fits itself, and the steel then lies on what's there.
- If the manager's car is still being touched or moved when a load comes, the alarm goes off again.
  So a piece that's left on that car is charged for with every load.
- A load that's taken again doesn't bring back what has been crushed, since the receipt lists each
  object once. What lay on such a piece or hung below it when the load came falls after L, and is
  charged for as usual if it lands in the crusher or on the manager's car.
- Between a blue one's crushing and the next load, the last load can still be taken again, without
  its blue one. The two seconds' wait isn't begun again. In load 1 that puts the crane left of the
  wall, so the next load waits for it.
- Going back restores how loose things were moving too, and lets go of any held key or pointer, as
  starting again does. L does nothing while a sheet is up.
- The night sky has no blue in it, and the fence and the ground stay lit. The cable, the magnet, the
  tags and the tires have pale edges there.
- A shift's alarms always have their count, even "×1". With no blue one crushed, the receipt offers
  "Try again" and no "Next shift", as a job's does. A result that's a loss can be a first best.
- On a narrow screen, a shift's load and pay take the place of the game's name in the top bar.
- One press of a key acts once, however long it's held, so a held key never closes the sheet that it
  opened. Only the crane's keys, Tab and the keys that scroll or slide go on while they're held.
- W and S go by their place on a US keyboard. Where a layout has a shortcut's letter there, as
  Colemak has R, the key works the crane.
- P, R, L, J and M go by the letter that's typed. A key that types a letter that isn't Latin, or a
  vowel or tone sign of such a script, works the shortcut of its place on a US keyboard.
- The finger that's steering keeps the steering until it lifts, and the magnet goes on to where it
  left off. A touch in the yard that begins meanwhile never steers, and the next new one does.
- Every button works whatever other fingers are down, once for each tap. A finger has to come down
  on it and lift from it. A pinch presses nothing, and can't begin on Drop or the top bar's buttons.
- Leaving the window pauses the job.
- No number on the fader is partly covered, and equal numbers share a flag. If there isn't room for
  all, the blue one's and the highest always show. A screen reader hears every piece's number.
- In the yard, the blue one and the first piece to go are tagged with their numbers. A tag covers no
  hanging piece, and no other tag.
- On a phone on its side, from 568 by 320 up, the yard has at least half of the screen's height.
- On a narrow screen the view follows the trolley. While the blue one, the manager's car or the
  crusher is wholly out of view, a marker names it at that side of the canvas. Markers cover neither
  each other nor the scrap on the ground, and a crushed piece has none.

## The code
Everything is in `site/src`. The first three folders have no vars or views.

| Place | What it has |
|-|-|
| `rules/` | The pieces, the chains, the crusher, the receipt, shifts and best results, in whole numbers |
| `physics/` | Rigid bodies, contacts, pins and a cable, which know nothing of magnets |
| `yard/` | The crane, the field, the jobs, the loads and the cab's advice, which join those two |
| `picture/` | The drawing, and where its tags and markers go |
| `fader` | Which numbers the fader has room for |
| `game`, `controls`, `hotkeys`, `taps`, `sound` | The page's state, its keys and its touches |
| `app`, `stage`, `cab`, `work_order`, `receipt_slip`, `board` | The views |

Of Stet's parts it uses the look, icons, dialogs, tooltips and shortcuts. The crane's keys aren't
shortcuts, since they're held and their release matters. The receipt doesn't use extra/data_table,
since it's a till roll in the order that things fell, with nothing to sort, filter or select. Toasts
would cover the yard, so the cab has one line of advice.
