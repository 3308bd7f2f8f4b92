# Trail Leader's Turnaround Guide

This page helps a leader get a group of handcycles, trail wheelchairs and walkers down before the afternoon storms. You tick off landmarks as you go. It learns the group's pace on each surface, calls for rests and helpers, and shows the farthest landmark that's still within reach.

It has no server, and keeps everything in your browser. It's written in Stet, whose pages are experimental. It has only been tried in Chromium, and never on a real phone or a trail.

## Rehearse the sample

With Stet and Node 22.15 or later, run `stet run --watch` in this folder, and open the address that it prints. The page opens on a made-up hike that leaves at 7:30, and must be down by noon with a margin of 20 minutes. It says "Marmot Lake is within reach. Back at 11:33 AM by Mine Road, with 7 min to spare." Now make the first leg 10 minutes late, leaving a second between presses.

| Press | The page then says |
|-|-|
| **Rehearse it first** | Go on as far as Marmot Lake |
| **Set off for Beaver Ponds** | 7:30 AM · On the way to Beaver Ponds |
| **Skip to next tick** | 7:46 AM · On the way to Beaver Ponds |
| **+5 min**, twice | 7:56 AM · On the way to Beaver Ponds |
| **We’ve reached Beaver Ponds** | Go on as far as Miner’s Creek. Back at 11:26 AM, with 14 min to spare. Rest until 8:02 AM, for Maya. |
| **End hike**, and then **End it** | Marmot Lake is within reach |

The slow leg put the lake out of reach, because the page now expects the other legs to be slow too.

## Lead your own hike

1. Clear the sample from the ⋮ menu. That menu also saves a plan as a file, and opens one.
2. Under **Trail**, enter each leg's length, slope and surface, and any shortcuts. Under **Group**, enter each person's pace, rests and equipment.
3. Under **Guide**, set the deadline and a margin. After one visit over https, the page opens without a signal.
4. On the day, press **Start the hike now**. Then press a button each time that you set off, stop for a rest or reach a landmark. Each such press is a *tick*. The large button follows the advice, but you have the last word.
5. If you tick late or forget, open **Fix ticks**. For a forgotten landmark or setting off, tick it now, and then change its time there.

Keep these in mind, and read the limits under each subject below.

- **Leave a real margin.** The costs of slopes and surfaces, and each kind of equipment's usual limits, are guesses.
- **Check AM or PM in "Be down by".** Typing 1145 over 12:25 PM gives 11:45 PM, and a green "Go on" that doesn't name the deadline.
- **Start the hike on its own day.** The deadline is on the day that the hike starts, and never rolls over to the next.
- **End a rehearsal when you're done.** It's still open the next day, with its clock stopped, and on a phone only its badge and two buttons show that.

## What's proved, and what's only tested

Each rule below that's listed as **proved** holds for every plan and every list of ticks. They include the brief's three, about the deadline, shortcuts and return slopes. The proofs are about the calculations, and take what you entered and ticked to be true.

Everything else is **only tested**. That includes reading the forms and the clock, saving, passing each result on, drawing the screen, and that a calculation finishes. Opening offline has only been tried by hand. Nobody has listened to the voice, or checked that it keeps a phone's screen on.

## The rules

### The advice

A hike goes out and back, and shortcuts are only for the way home. These rules are **proved**:

- Going on is advised only if the estimated return, with all rests and the margin, meets the deadline. The advised landmark is the farthest that does.
- The estimate covers each leg still to go, the stops that are planned ahead, and an unbroken route home. Going on, it begins with what's left of the stop here. Turning back, it keeps that stop only if there's time.
- During a hike, the headline says "Go on" just when that's advised, and names the landmark. On the way home, it says "on time" just when the whole margin is left.
- The large button never takes the group farther out against the advice, or turns it back when going on is advised. The button that sets off against advice says so.
- "Back at" gives the advised trip's return, rounded up to the minute, and each row of the table gives its own landmark's. Starting home at the "Start home by" minute meets the deadline with the margin.

The following is **only tested**. The route home is the quickest, and turning round doesn't shorten it. A group that keeps to the plan gets back when it was first told. "Start home by" is the latest minute that would do, and leaving earlier is on time too, after any rest that's called for.

The advice has these **limits**:

- A group that has turned for home can't tick going on again, unless that turn is undone.
- If the device's clock is set back, the Guide's stays at the last tick until it catches up, with no warning.
- In a rehearsal, **Skip to next tick** follows the advised trip, so it can skip past the landmark when you go on against advice. Use **+5 min** there.
- A very long plan is slow to update. With 100 legs and 30 people, that takes about half a second in a test, or 1.6 seconds with a stop at every landmark.

### Rests

Everyone stops when anyone rests, and a halt counts for all whose rest is no longer than it. A rest that's due within 5 minutes of a halt is taken there, but nobody rests on the way home who could get down without it. If starting home now would be late, and finishing a rest first would get there sooner, the page calls for that rest, and "Start home by" counts on it.

While the page says "Rest until", **Turn around** leaves that rest running until you tick **Move on again**, and keeps the return that was given. At any other time, it sets the group moving.

It's **proved** that the estimate never has anyone moving for longer than they can without their rest, counting the moving that they've done already. It's also proved that a turn leaves the group resting just if it's halted and a rest is due, but not that "due" matches the words on the page.

Rests have these **limits**:

- Only a whole rest counts, to the second. One that's listed as 10 minutes may be seconds short, and be called for again.
- The large button says "Move on again" even while the page says "Rest until". Pressing it early, or setting off early from a landmark, ends the rest.
- A rest that isn't ticked is taken for slow going, until you add it under **Fix ticks**.
- If you forget **Move on again**, the group is taken to be resting where it stopped, and nothing asks about it until the next arrival.
- Going on doesn't count on finishing a rest that isn't due yet, so "Turn back here" may become "Go on" a minute later, when the rest is whole.

### Equipment and helpers

"Walkers" may be on foot or use rolling walkers, so there are both. A person's limits, on surfaces, width, slope and steps, start as guesses for their equipment. Other equipment brings its own guesses, except where you entered something stricter. A limit that you change counts as entered until you change it again, also after saving, and even if it equals a guess. Emptying a field doesn't change its limit, and choosing equipment fills it in again. For someone whom an older version saved, whatever differs from the guess counts as entered.

These rules are **proved**:

- No choice of equipment gives someone a limit that's looser than the one recorded as entered. That record changes only for a limit that differs from what the form suggested.
- A leg's planned time has its helpers' minutes, both ways: those that were entered, and 3 for each person whose equipment can't use it.

Helpers have these **limits**:

- A main leg is never barred, however far it's beyond someone's equipment. It only calls for helpers. Where 3 minutes won't do, enter the helpers' minutes for that leg.
- The page can't know how long helpers took. Time that they did take can hide a real gain, and minutes that they didn't need let a slow leg pass as on plan.
- Helpers' minutes are spread evenly along a leg, so turning round just past a slow gate allows only a part of them for the way back.

### Shortcuts and sooner ways

If the group can't get through a shortcut that it's on, close or correct it under **Trail**, and the page turns them back along it. A group that's told to turn back may also be told of a *sooner way*, which goes on to a shortcut. The headline and the buttons still say to turn back, so you take that way by going on against advice.

These rules are **proved**:

- A shortcut is never offered if it's closed, or if it's beyond anyone's saved limits. The advised return doesn't count on such a shortcut, even if the group is already on it.
- A sooner way is given if a landmark ahead has an earlier return in the table. It's the earliest, and on a tie the nearest, and there's none once the group has turned for home.
- If turning back would cut into the margin, each way ahead is also timed with all rests but no planned stops. Where that gives an earlier minute than the table, it's used.

Which shortcuts the page names for a sooner way, when it says "skipping planned stops", and how late it says the way is, are **only tested**. Shortcuts have these **limits**:

- Only the quickest shortcut from a landmark can be ticked.
- Closing a shortcut turns the group back even if it's past the obstacle, though reaching the far end can still be ticked.
- A sooner way doesn't say that it needs helpers, though its time has their minutes. Check its legs under **Trail**.

### A shorter stop

Before or during a hike, the Guide may show one offer: "L4 is within reach if the stop at L2 is cut to 14 min. Back at 12:30 PM." A stop that's cut to nothing "is skipped", and a long one is worded as in "1 h 5 min". The offer follows the clock, the ticks and the plan, and the advice ignores it until you press **Shorten the stop**. The trip is timed again with the shorter stop, which may no longer count as someone's rest, so the cut can differ from the minutes that the table says are short.

The button sets the minutes that were shown, as editing the leg would, also in a rehearsal, and leaves the ticks alone. That gives the offered return, unless the clock has just made those minutes too many. The advice then says so, and another offer may follow.

These rules are **proved**:

- An offer meets the deadline, with all rests and the margin, at the moment that it's made. It's for a landmark beyond the advised one, or for any ahead if none is advised, by shortcuts that suit everyone. Its sentence gives that landmark, stop, length and return. There's none once the group has turned for home.
- It takes 1 to 15 minutes off one stop that's here, on the way or at that landmark, and wins back no time that's been spent.
- Shortening changes just that stop in the plan, and nothing if another tab has changed the leg since it was shown.

No offer is missed, and it's for the nearest landmark. It uses the stop with the most planned minutes that would do, spent or not, and on a tie the farthest, and takes off as few whole minutes as will do. This is **only partly proved**. The search assumes that a minute off a stop wins at most a minute unless it changes the rests, and that's only tested.

The **limit** is that an offer may leave only seconds in hand, and the announced end of a stop is rounded up. Staying until that minute, or resting a little longer, can lose the landmark that the stop was shortened for.

### Fixing ticks

**Undo tick** asks first, and names the last tick and its time. **Fix ticks** lists every tick, during the hike or once everyone's down. There you can change a tick's time, add a rest, or add a missing "Move on again". After a yes, you can also remove a rest between landmarks, whose time then counts as moving. The list marks each tick that was changed, even if it's changed back, and an added one stays "Added".

The Guide asks "Did you miss a tick?" while the last tick is an arrival that's too quick to learn from, or that came straight after a rest with no "Move on again". That changes no advice.

These rules are **proved**:

- Undo removes nothing without a yes, and then removes just the last tick. Neither it nor a fix changes anything if another tab has changed the ticks meanwhile.
- A fix is accepted just when its times fit. They're whole minutes on the day that the hike started, compared as they're shown. A tick can't go before the one before it, after the one after it, or after now, but the first may go before the start. An added rest lies within one spell of moving, and ends after it starts, though changing a time can then leave it no length.
- A time in the same minute as the tick before it takes that tick's exact moment. Nothing changes if a fix is refused, or if a time is saved as it's shown.
- A fix adds, removes or retimes only the ticks that it names. But a turn that left a rest running is a part of that rest, whatever time it's given. A missing "Move on again" goes after it, and removing the rest keeps the turn, as one that was made on the move.
- The ticks stay in order, and each leg's time on the move agrees with them. No fix changes which landmarks were reached, by which ways, what was planned for each leg, or the legs that a removed person counts for.

The following is **only tested**. A refusal gives the times that would do, and a clash with another tab gives a notice. Everything goes by the new times at once. If a turn or anything before it is changed, that turn is judged afresh by the plan as it now stands, and may be put nearer or farther. So a fixed hike gets the advice that it would have had with those ticks made on time, if the plan is the same and a rest was due at the same turns.

The **limit** is that no tick can be given a time after the midnight that ends the first day. One that was made later can be left as it is, or moved back to that day.

### Speak

**Speak** reads out the headline, the rests and stops, and the calls for helpers, while the screen is on. Of a sooner way it gives just the landmark, even if the way skips stops, and repeats that only after the headline or the plan has changed. It doesn't say the offer of a shorter stop, or "Did you miss a tick?". It's **only tested**, and has these **limits**:

- It never says "Start home by", or that a planned stop is over. After "Turn back here", its next words may be "Turn back now", once the margin is being spent.
- It's off after a reload, and only its button shows that.
- It can announce a planned stop before the group is there, just as the leg to it falls due. The screen shows that for a moment too.

### Double taps

A double tap counts once. A second press is dropped if it comes within 0.7 seconds of the first, and lands within 45 pixels of it, or 10 with a mouse. Quick presses of **+5 min** or of a form's fields each count, and a double tap on a leg's handle lifts the leg and puts it back.

Ticking, starting a hike and shortening a stop also have to be 0.7 seconds apart, even by a key or at another spot. They wait as long after you close **Fix ticks**, or answer about undoing a tick or ending the hike. All this is **only tested**, and a second tap that a slow update holds back has only been tried by hand.

### How a leg is timed

The page compares three things:

- **A person's entered time** for a leg, in one direction, comes from their pace and the costs of its slope and surface. The leg's *planned time* is the longest of those, plus its helpers' minutes.
- **The group's estimate** is the planned time, revised by how the legs so far compared with theirs. Slowness carries over to other surfaces, up to ten times the plan, but speed doesn't. A leg that took under a third of its plan is ignored. One that's overdue by this estimate counts before it's ticked off, and still counts if the group turns round on it. So does the way back over a part of a leg, once it has taken longer than all of the leg should.
- **A person's share** on a surface is the group's total moving time on the whole legs and shortcuts that are ticked off there, divided by that person's entered times for them. It leaves out ignored legs, and allows nothing for helpers. It's 100% at most, and 100% if there are no such legs.

These rules are **proved**:

- A whole leg or shortcut is timed for whoever is slowest on it, and that's who is named. It takes the longest of the group's estimate and each person's entered time, with the helpers' minutes, multiplied by their share. So nobody is counted on for more of a gain than the ticked legs show, or for one that came from not needing helpers.
- No leg takes less than 75% of its planned time, and a leg that isn't ticked off never makes any leg look quicker.
- Return legs are timed with their slopes reversed. A group that turns round a third of the way along a leg is given a third of that leg's return time.
- Level pavement takes the entered pace, and only a descent is quicker, by 30% at most.
- The forecast goes by the ticks. They give the last landmark, the way that the group is on, whether it has turned for home, when it moved and stood, and the legs that it has done. A tick records what was chosen, from where the group is.
- There's no GPS, so what's left is judged by time. A stop runs down from the arrival, and a leg only while the group moves. An overdue leg has as long left as it's past its estimate, up to the whole estimate.

The other costs of slopes and surfaces, and how much the estimate learns from each leg, are **only tested**. So is **Today's pace**, which shows the smallest gain that's counted on for any leg or shortcut of each surface, up or down, and names who limits it. Some legs may be timed quicker than it says.

Timing has these **limits**:

- An overdue leg is taken as nearly done, since its estimate grows as it runs late. After 60 minutes on a first leg that was planned at 40, it has 4 left.
- A gain uphill counts for that person downhill too, before they've been downhill at all.
- Ticking off a late leg can bring a farther landmark within reach, if earlier legs were later still, since their average carries over to other surfaces.

### Correcting the plan during a hike

During a hike you can correct or add anything, and remove people, but you can't move or remove legs and shortcuts. Entered times and shares always go by the plan as it now stands. These rules are **proved**:

- The ticks are read twice, and a leg takes the longer of the two times. The first reading sets each ticked leg beside what was planned when it was ticked off. The second goes as if the plan had always been as it now stands, and judges afresh which legs were too quick to learn from.
- In that second reading, someone who was removed still counts, as last entered, in the planned time of the legs that were ticked off before they left.
- A correction after turning round can put that turn farther along the leg, but never nearer.

Keeping track of when someone left is **only tested**, and so is the following. If nobody was removed, a corrected plan gives no leg less time than if it had been right from the start. In **Today's pace**, the words under a figure come from the reading that gives it. If both do, they come from the one that's slower on that surface, or else from the first. Its list of ticks keeps the times that were planned when they were made.

Corrections have these **limits**:

- Correcting a pace downward may count someone's slowness twice, since the page can't tell a mistaken pace from someone who has just tired.
- Someone who joins midway gets the gain from legs that they didn't do, and may be timed quicker than their entered pace.
- Removing someone can make the others look slow, since they alone are judged on a leg that's under way, was turned round on, or is undone and ticked again. So can a removal in a hike that an older version saved, which has no record of it.

## For a programmer

    stet run --watch    # serves the page
    stet prove          # proves the claims
    stet test           # runs the tests, which need Chromium
    stet release        # writes the site to site/dist

The rules are in site/src/rules. Start with `advise` in forecast.stet, which makes the main decision. The guesses are in effort.stet and group.stet. site/src/state.stet holds what's saved, and site/src/views draws it.

Tests lie beside the code that they check, and the page tests that span several views are in site/src, by subject. Their helpers are in rules/examples.tests, rules/drawn.tests and pages.tests. Spec functions and slow models, such as log.stet, repeat the code's rules on purpose, so never merge one with the code that it checks.

The page uses Stet's starter look, icons, avatar, data_table, sortable, tabs, dialog, menus, toasts and uploads. It leaves out combobox, since each choice is among a few fixed options; tooltips, since it's meant for a finger; and extra/undo, since the saved log of ticks is its own history. **Fix ticks** is a list of large buttons and not a data_table, since its order is fixed and each row is pressed as a whole.
