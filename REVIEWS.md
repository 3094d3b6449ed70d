# Reviews

## 2027-01-09, at f0794ac

### Bug: taking a load again can set off the alarm, and costs $150
**Input.** In shift 12, lift the van at 85% and shed its clutter. Carry it to the crusher, and lower
the magnet to 1.5 m. Press Space, and a second later hold Left. When load 2 comes, hold Up as well
for 1.6 s, which clears the manager's car, and let go of both. Ten seconds later the pay is $500.
Press L, and touch nothing else. With the helpers in `driver.tests`:

    tab = start_shift(12)
    lift_from(tab, 9.5, 85)
    dip_as_advised(tab)
    send_to(tab, 28.0, 9.0, 14s)
    send_to(tab, 28.0, 1.5, 4s)
    tab.press("space")
    wait(1s)
    tab.key_down("left")
    expect becomes_true(5s, () => top_bar(tab)[1] == "Load 2 of 6")
    hold(tab, "up", 1600ms)
    tab.key_up("left")
    wait(10s)
    tab.press("l")
    wait(1s)

**Right answer.** $500, and no alarm. The ticket says "Nothing is charged for it" and "It neither
sets off the alarm nor resets it", and README.md says that it's free. The player never touched the car.

**What it did.** Half a second after L, the magnet swung into the manager's car. The pay fell to $350,
the receipt had "Upsetting the manager ×1", and $350 was saved as the best. The built page does the
same in real time. So does a drop from 2.5 m, with the current turned up to 85% on the way back.
Drops from 3.5 m and 5 m stayed quiet.

### For the owner to decide
README.md gives each of these as a rule. I tried them in the yard's tests, and each can cost a player.
1. **Should L be able to drop something into the crusher?** A load came with a cog hanging below a
   girder, over the crusher. The girder was later crushed, and the cog wasn't. L hung the cog from
   nothing, and the pay went from $440 to $400. I set this up with a heap of my own. It's rare in play.
2. **Should one piece on the manager's car be charged for with every load?** A washing machine left
   on its roof in load 1 of shift 12 made six alarms, so six blue ones paid $2,100. L doesn't take it
   off once the next load has come.

### What I tried, and found sound
- **The built page in Chromium, in real time:** all of shift 1 for $3,000, at 60 frames a second in
  every load. Space after the top bar's buttons, keys with the fader focused, L with Caps Lock, a
  double click on each button of the pause sheet, Escape over and over, and a reload in an ending.
- **Saved results and addresses:** two tabs saving different shifts, a full store, a bad saved shift
  number, and a dozen odd `?shift=` values.
- **The yard:** 1,200 shifts with their clutter never cleared, and nothing crossed the wall. 250
  shifts of random driving with 640 uses of L, and no piece left the yard and no magnet stuck. 120
  shifts by the tests' driver, and every "Drop it!" paid $500.
- **Pictures,** from 320 by 560 to 1280 by 720. One small thing: when the store is full, the notice's
  "Dismiss" is white on cream, and hard to read.

I read the seven jobs and Overtime, and didn't play them.
