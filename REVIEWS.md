# Reviews

## 2027-01-09, at b40b6d8
This one looked at touch screens, the sound, the seven jobs and Overtime. The bug with L, in the
review below, is still open. All three bugs here were seen in the built page, in Chromium, with
emulated touches for the first two. I had no real phone. A page test refuses a `tap` while a finger
is down, so I sent the touches with the DevTools protocol's `Input.dispatchTouchEvent`.

### Bug 1: Drop and Pause do nothing while another finger is down
**Input.** On a touch screen of 390 by 800, lift the car in First day. Drag it over the crusher with
one thumb, and keep that thumb on the yard. When the cab says "Drop it!", tap the red button with
the other. Then tap Pause.

**Right answer.** The current goes to 0%, and the car falls. Pause stops the clock. The work order
says "Drag in the yard" and "Press the red button", and the fader does work with a second finger.

**What it did.** After three taps on Drop, the current was still 59%, the car still hung, and the cab
still said "Drop it!". Pause brought no sheet, and the clock ran on. Drop worked once the first thumb
was off the glass. It's dead in the same way while a thumb is on the fader.

### Bug 2: after a second finger touches the yard, the steering finger is ignored
**Input.** On a touch screen of 1024 by 700, start First day. Put a finger down at (200, 250), and
keep it there. Touch (700, 480) with another for 80 ms, as a palm might. Go on moving the first
between x = 140 and 200 for eight seconds, and then clock out.

**Right answer.** Once the second finger has gone, the magnet follows the one that's still dragging,
as README.md says it does. Without the second touch, nothing is crushed and the total is $0.

**What it did.** The magnet went to the brief touch, whatever the first finger did, and pushed the
manager's car into the crusher. The total was −$9,175.

### Bug 3, a small one: a job that's started with Escape is silent at first
**Input.** Load the page, and press Escape as the first key, which starts the job. Drive, and lower
the magnet onto the car.

**Right answer.** The motors and the bump are heard, at least from the first arrow key on.

**What it did.** The page's `AudioContext` stayed suspended, with the sound shown as on, until a
piece clung. M twice didn't wake it, and nor did pausing and carrying on. After a start with Enter,
it runs at once. I read its state, and didn't listen.

### For the owner to decide
The first two were tried in the yard's tests, and README.md says that the cab's advice is only tested.
1. **Should the cab call for a dip wherever the load is?** In Hangers-on, lift the car at 100% and
   carry it over the crusher. The cab still says "Ease the current below 80% to shed the radiator".
   Doing as it says crushed four pieces of clutter, for $355 and two stars. Over the manager's car it
   set off the alarm, and ended with $325 and one star.
2. **Should "ease below 83% to drop only the blue one" be as safe as "Drop it!"?** In Overtime the
   cab says that of a blue hatchback that hangs from another. I obeyed it on 64 heaps, five seconds
   after stopping over the middle of the crusher, and four went wrong. With seed 4983, a tire that was
   riding went in too, with no warning. With seeds 69, 842 and 4836, the blue one hit the manager's car.
3. **Should a small phone be playable on its side?** At 667 by 375 the cab is taller than the yard,
   which is 144 pixels high. At 568 by 320 the yard is 89 high, and a car is under 20 long.

### What I tried, and found sound
- **The built page, in real time, with the mouse:** I finished six of the seven jobs, five of them
  with three stars, and the board had each after a reload. Hangers-on's clutter held at its flags. In
  Bottom of the pile and Overtime, my scripted moves crushed the wrong things and didn't finish.
- **The yard:** 4,000 Overtime heaps left alone, and none set off the alarm or spilled over the wall.
  1,600 plays of the jobs and Overtime with random keys, and no piece left the yard or stayed inside
  another, and no magnet stuck. 1,500 careless grabs, and every "Drop it!" paid $500.
- **Tearing:** a wild swing can tear a piece off in the open air, well above its flag, though
  README.md gives only scraping as a cause. It never happened in 600 plain lifts and carries.
- **The page:** a double click or tap on "All jobs" at eight sizes, a long press on Drop, dark mode,
  and forced colors, where the fader loses its track but keeps its thumb and its numbers.

## 2027-01-09, at f0794ac

### Bug: taking a load again can set off the alarm, and costs $150
**Input.** In shift 12, lift the van at 85% and shed its clutter. Carry it to the crusher, and lower
the magnet to 1.5 m. Press Space, and a second later hold Left. When load 2 comes, hold Up as well
for 1.6 s, which clears the manager's car, and let go of both. Ten seconds later the pay is $500.
Press L, and touch nothing else. With the helpers in `driver.tests`:

    tab = start_shift(12)
    lift_from(tab, 9.5, 85)
    dip_as_advised(tab)
    send_to(tab, 28.0, 9.0, 14s)
    send_to(tab, 28.0, 1.5, 4s)
    tab.press("space")
    wait(1s)
    tab.key_down("left")
    expect becomes_true(5s, () => top_bar(tab)[1] == "Load 2 of 6")
    hold(tab, "up", 1600ms)
    tab.key_up("left")
    wait(10s)
    tab.press("l")
    wait(1s)

**Right answer.** $500, and no alarm. The ticket says "Nothing is charged for it" and "It neither
sets off the alarm nor resets it", and README.md says that it's free. The player never touched the car.

**What it did.** Half a second after L, the magnet swung into the manager's car. The pay fell to $350,
the receipt had "Upsetting the manager ×1", and $350 was saved as the best. The built page does the
same in real time. So does a drop from 2.5 m, with the current turned up to 85% on the way back.
Drops from 3.5 m and 5 m stayed quiet.

### For the owner to decide
README.md gives each of these as a rule. I tried them in the yard's tests, and each can cost a player.
1. **Should L be able to drop something into the crusher?** A load came with a cog hanging below a
   girder, over the crusher. The girder was later crushed, and the cog wasn't. L hung the cog from
   nothing, and the pay went from $440 to $400. I set this up with a heap of my own. It's rare in play.
2. **Should one piece on the manager's car be charged for with every load?** A washing machine left
   on its roof in load 1 of shift 12 made six alarms, so six blue ones paid $2,100. L doesn't take it
   off once the next load has come.

### What I tried, and found sound
- **The built page in Chromium, in real time:** all of shift 1 for $3,000, at 60 frames a second in
  every load. Space after the top bar's buttons, keys with the fader focused, L with Caps Lock, a
  double click on each button of the pause sheet, Escape over and over, and a reload in an ending.
- **Saved results and addresses:** two tabs saving different shifts, a full store, a bad saved shift
  number, and a dozen odd `?shift=` values.
- **The yard:** 1,200 shifts with their clutter never cleared, and nothing crossed the wall. 250
  shifts of random driving with 640 uses of L, and no piece left the yard and no magnet stuck. 120
  shifts by the tests' driver, and every "Drop it!" paid $500.
- **Pictures,** from 320 by 560 to 1280 by 720. One small thing: when the store is full, the notice's
  "Dismiss" is white on cream, and hard to read.

I read the seven jobs and Overtime, and didn't play them.
