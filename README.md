# Only the Blue One

A scrapyard crane game on a 2D canvas. Swing the magnet, feather its current, and get the blue one
into the crusher without the clutter that wants to come too, and without upsetting the manager,
whose car is steel like any other. There are seven jobs, and then overtime, which has a new heap
each time. Each ends with a receipt and up to three stars, and the browser keeps your best.

It's written in Stet. Stet's pages are experimental, and this one has been tried only in Chromium.

    stet run --watch    # serves it at http://127.0.0.1:8080, and needs Node 22.15 or later
    stet test           # the page's tests need Chromium
    stet prove
    stet release        # writes the site to site/dist

## How to play

| To | Keyboard | Mouse or finger |
|-|-|-|
| Drive the trolley and wind the cable | Arrow keys | Click or drag in the yard |
| Raise and lower the current | W and S | The fader, or the wheel |
| Drop everything | Space | The red button |
| Pause, start again, pick a job, mute | P or Escape, R, J, M | The top bar |

Each hanging piece puts a flag on the fader, at the current below which it lets go. Ease down past
the clutter's flags, and stop short of the blue one. A swing makes everything heavier and moves the
flags up, so catch it by moving the way that the load leans.

## The rules that it keeps

**A piece hangs on only while its chain can bear the load, and anything below it falls with it.**
These are proved of the record of what hangs, in `rules/chains.stet`:
- Every hanging piece is joined to the magnet, directly or through other hanging pieces.
- Every link can bear its own piece and all that's below it, at the present current and swing.
- When the current or the swing changes, a piece falls only if some link in its chain is overloaded.
  If one overloaded link is weaker than all the others, it goes. Switching off drops everything.

How strong each link is, how much a swing adds, and the order of the losses after the first are only
tested. So is the physics that follows that record: tests drive the crane carelessly, and check at
every step that the joints match the chains and that the field alone keeps nothing in the air.

**Pieces without iron are never attracted.** It's proved that none ever hangs, and that the field
never lists a pull on one. Turning those pulls into movement is only tested, as is the other half of
the rule, that every kind of steel is pulled from a distance.

**The receipt lists each crushed object exactly once.** It's proved that the crusher takes every
piece that's down among its teeth when it looks, and no other, that a receipt has one line for each
piece taken and none for anything else, and that its total is their prices plus any charge for the
alarm. Where the teeth are, that the job waits for what's still falling, and that the page prints
what the receipt says, are only tested.

It's also proved that saving a result never lowers a job's stars. A test plays each of the seven
jobs to three stars with the levers and the dial that a player has. Overtime's heaps are tested
only for a quiet start, so some may not allow three stars. No test listens to the sound.

## Where the brief was silent
- The field weakens down a chain, most of all through a car. So clutter on a car goes before the car
  does, and clutter on the magnet's own face usually doesn't.
- A piece clings only with 3% of current to spare, and can't cling again for a moment after it falls.
  One that's scraped hard against something is torn off. One that's in the mud takes 75%.
- A loose piece can ride on top of a load, as it would on any shelf. The cab warns of that.
- A job begins to end when the blue one is crushed, or at Clock out on the pause sheet. The crane
  takes orders for two more seconds, and then its motors stop and its current stays as it is. The
  receipt comes once every loose piece is at rest and clear of the pit, or at eight seconds.
  Starting again, or picking another job, throws the attempt away without a receipt.
- The blue one pays $500, and anything else is charged for. The manager's alarm goes off if the car
  is touched or rolls 20 cm, and costs $150, which is listed apart from what was crushed.
- There are no stars without the blue one. Every job is open from the start.
- Leaving the window pauses the job. On a narrow screen the view follows the trolley.

## The code
Everything is in `site/src`. The first three folders have no vars or views.

| Place | What it has |
|-|-|
| `rules/` | The pieces, the chains, the crusher, the receipt and the best results, in whole numbers |
| `physics/` | Rigid bodies, contacts, pins and a cable, which know nothing of magnets |
| `yard/` | The crane, the field, the jobs and the cab's advice, which join those two together |
| `picture/` | The drawing |
| `game`, `controls`, `sound` | The page's state |
| `app`, `stage`, `cab`, `work_order`, `receipt_slip`, `board` | The views |

Of Stet's parts it uses the look, icons, dialogs, tooltips and shortcuts. The crane's keys aren't
shortcuts, since they're held and their release matters. The receipt doesn't use extra/data_table,
since it's a till roll in the order that things fell, with nothing to sort, filter or select. Toasts
would cover the yard, so the cab has one line of advice.
