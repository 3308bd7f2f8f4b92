# Trail Leader's Turnaround Guide

A leg-by-leg guide for a hiking group with handcycles, trail wheelchairs and walkers, who want to be down before the afternoon storms. It learns their pace on each surface, and keeps working out the farthest landmark that's still within reach.

It's a web page with no server, written in Stet. Stet's pages are experimental, and this one has only been tried in Chromium, and never on a trail.

## Using it

1. Under **Trail**, enter each leg's length, slope and surface, and any shortcuts. Under **Group**, enter each person's pace, rests and equipment. The page opens with a made-up sample, which the ⋮ menu clears.
2. Under **Guide**, set the deadline and a margin. **Rehearse it first** plays the day on a clock that you move yourself.
3. On the day, start the hike. Tick each time that you set off, stop for a rest or reach a landmark. The large button follows the advice. While the page says "Rest until", **Turn around** leaves that rest running until you tick **Move on again**, and at other times it sets the group moving. **Speak** reads out the advice, the stops and the calls for helpers while the screen is on. **Undo tick** asks before it removes the last tick.
4. If you ticked late or forgot, open **Fix ticks**, during the hike or once everyone's down. For a forgotten landmark or setting off, tick it now, and then change its time there.
5. If a shorter stop would bring a farther landmark within reach, the Guide says so, and **Shorten the stop** changes the plan.

Everything stays in the browser, and the menu saves a plan as a file. After one visit over https, the page opens without a signal.

    stet run --watch    # serves it, and needs Node 22.15 or later
    stet prove          # proves the claims
    stet test           # runs the tests, which need Chromium
    stet release        # writes the site to site/dist

The rules are in site/src/rules, where forecast.stet is the place to start. site/src/state.stet holds what's saved, and site/src/views draws it.

## Limits

- **The costs of slopes and surfaces, and each kind of equipment's usual limits, are guesses.** They're in effort.stet and group.stet. Leave a real margin.
- **A main leg that's beyond someone's equipment isn't barred.** It calls for helpers, and takes 3 more minutes for each such person. Where 3 won't do, enter the helpers' minutes for that leg.
- **Correcting a pace downward may count someone's slowness twice,** since the page can't tell a mistaken pace from someone who has just tired.
- **A gain uphill counts for that person downhill too,** before they've been downhill at all.
- **Ticking off a late leg can bring a farther landmark within reach,** if earlier legs were later still, since their average carries over to other surfaces.
- **A tick can't be given a time after the midnight that ends the hike's first day.** One that was made later can be left as it is, or moved back to that day.
- **A very long plan that's full of stops is slower to update.** With 100 legs and 30 people, the Guide takes about half a second in a test, and about 1.6 seconds with a 5-minute stop at every landmark.
- **Helpers' minutes can hide a real gain, or slowness,** since the page can't know how long helpers took. Time that they did take counts against a person's share, and minutes that they didn't need let a slow leg pass as on plan.
- **Helpers' minutes are spread evenly along a leg,** so turning round just past a slow gate allows only a part of them for the way back.
- **Someone who joins midway gets the gain from legs that they didn't do,** and may be timed quicker than their entered pace.
- **An overdue leg is taken as nearly done.** After 60 minutes on a first leg that was planned at 40, it has 4 left.

**Times**

- **Check AM or PM in "Be down by".** Typing 1145 over 12:25 PM gives 11:45 PM, and a green "Go on" that doesn't name the deadline.
- **Start the hike on its own day.** One that was started the evening before keeps that day's deadline. A rehearsal from an earlier day stays open too, with its clock stopped, and on a phone only its badge and two buttons show that.
- **If the device's clock is set back,** the Guide's stays at the last tick until it catches up, with no warning.
- **The announced end of a stop is rounded up, and a shortened stop may leave only seconds in hand.** Staying until that minute, or resting a little longer, can lose the landmark that it was shortened for.
- **In a rehearsal, "Skip to next tick" follows the advised trip,** so it can skip past the landmark when the group goes on against advice. Use **+5 min** there.

**Rests and ways**

- **Only a whole rest counts, to the second.** Setting off from a landmark or **Move on again** ends one, even while the page says "Rest until". One that's listed as 10 minutes may be seconds short, and be called for again.
- **If "Move on again" is forgotten,** the group is taken to be resting where it stopped, however long that goes on. Nothing asks about it until the next arrival.
- **Going on doesn't count on finishing a rest that isn't due yet,** so "Turn back here" may become "Go on" a minute later, when the rest is whole.
- **A sooner way doesn't say that it needs helpers,** though its time has their minutes. Check its legs under **Trail**.
- **Only the quickest shortcut from a landmark can be ticked.** Closing one that the group is on turns them back along it, even if they're past the obstacle.
- **A group that has turned for home can't tick going on again,** unless that turn is undone.

**Speak**

- **It never says "Start home by", or that a planned stop is over.** After "Turn back here", its next words may be "Turn back now", once the margin is being spent.
- **It's off after a reload,** and only its button shows that.
- **It can announce a planned stop before the group is there,** just as the leg to it falls due. The screen shows that for a moment too.

## How a leg is timed

The ticks are read twice, and a whole leg or shortcut takes the longer of the two times. A part of one is timed from that. The readings only differ once the plan has been changed during the hike.

- **The first reading** sets each ticked leg beside what was planned when it was ticked off.
- **The second reading** goes as if the plan had been entered as it now stands before the hike, and judges afresh which legs were too quick to learn from. Someone who's been removed still counts, as last entered, in what it takes as planned for the legs that were ticked off before that.

In each reading, a leg takes the longest of the group's estimate and each person's own time multiplied by their share.

- **The group's estimate** is the plan's time for whoever is slowest, revised by how the group's legs compared with what that reading takes as planned. Slowness carries over to other surfaces, up to ten times the plan, but speed doesn't, and stops at 75% of the plan. A leg that's overdue by this estimate counts before it's ticked off, and goes on counting if the group turns round on it. So does the way back over a part of a leg, once it has taken longer than all of the leg should. A leg that took under a third of its plan is ignored.
- **A person's own time,** in a given direction, is what the plan would give it if they were the slowest, with all its helpers' minutes. It goes by the plan as it now stands, also for a person or a leg that's corrected or added during the hike.
- **Their share** on a surface is the group's total moving time on the whole legs and shortcuts that are ticked off and now have that surface, divided by the total of their own times for those, without any helpers' minutes, whether entered or added for equipment. The moving time counts in full. It's 100% at most, and 100% if there are none. A leg that's ignored above is left out here too.

The person who's named as slowest is the one who sets the time. For each surface, **Today's pace** shows the smallest gain that's counted on for any of its legs, up or down, or its shortcuts, and names who limits it. So some legs may be timed quicker than it says. The words under a figure come from the reading that gives it. If both do, they come from the one that's slower on that surface, or else from the first. Its list of ticks keeps the times that were planned when they were made.

## Fixing ticks

**Fix ticks** lists every tick, and marks those that were changed or added. From it you can change a tick's time, add a rest within one spell of moving, add a missing "Move on again", or remove a rest between landmarks, whose time then counts as moving.

- **Times are whole minutes on the day that the hike started,** and are compared as they're shown. A tick can't go before the one before it, after the one after it, or after now. The first may go before the hike was started. An added rest ends after it starts. Anything else is refused, with the times that would do.
- **A time in the same minute as the tick before it takes that tick's exact moment.** Saving a tick's time as it's shown changes nothing.
- **Everything goes by the new times at once.** Each ticked leg keeps what was planned when it was ticked off, and someone who was removed counts for the same legs as before.
- **A turning around is judged afresh** if it or anything before it is changed. That goes by the plan as it now stands, and may put the turn nearer or farther.
- **A turn that left a rest running is a part of that rest,** whatever time it's given. A missing "Move on again" is added after it. Removing the rest keeps the turn, as one that was made on the move.
- **If another tab has changed the ticks** since a change was begun, nothing is saved, and a notice says so.
- **The Guide asks "Did you miss a tick?"** while the last tick is an arrival that's too quick to learn from, or that came straight after "Stop for a rest" or a turn that left a rest running. That changes no advice, and isn't spoken.

## Shortening a stop

Before a hike, and until the group turns for home, the Guide may show one offer below the advice: "L4 is within reach if the stop at L2 is cut to 14 min. Back at 12:30 PM." A stop that's cut to 0 min "is skipped". The offer follows the clock, the ticks and the plan, changes no advice, and isn't spoken.

- **It's for the nearest landmark beyond the advised one** that taking at most 15 minutes off one planned stop would bring within reach. If none is advised, it may be any landmark ahead.
- **The stop is at that landmark, on the way to it, or where the group is standing.** Time that's been spent at it can't be won back.
- **It uses the longest stop that would do,** and on a tie the farthest out, and takes off as few whole minutes as will do.
- **The trip is timed again with the shorter stop,** which may no longer count as someone's rest. So the minutes that come off can differ from those that the table says are short.
- **Shorten the stop** sets that leg's stop to the minutes shown, as editing it under **Trail** would, also in a rehearsal. It changes nothing else. A double tap shortens only once, and ticks nothing.

## Double taps

**A double tap counts once, anywhere on the page.** A second press is dropped if it comes within 0.7 seconds of the first, and lands within 45 pixels of it, or 10 with a mouse. Quick presses of **+5 min** each count, as do those on a form's fields, and a double tap on a leg's handle lifts the leg and puts it back. Nothing is ticked or shortened within 0.7 seconds of a tick, or of an answer about undoing one or ending the hike, wherever that press was.

## The rules, and what's proved

These rules are proved for every plan and every list of ticks, except where a part is said to be only tested. The proofs are about the calculations, and take what was entered and ticked to be true. **Reading the forms and the clock, saving, passing each result on, and drawing the screen are only tested.** The bugs that are known there are under "Limits".

**The advice**

- **Going on is advised only if the estimated return, with all rests and the margin, meets the deadline.** The advised landmark is the farthest that does. The large button never takes the group farther out against that advice, or turns it back when going on is advised.
- **The words follow that advice.** During a hike, the headline says "Go on" just when that's advised, and names the advised landmark. On the way home, it says "on time" just when the return leaves the whole margin. The button that sets off against advice says so.
- **"Back at" gives the advised trip's return,** rounded up to the minute, and each row of the table gives the return for its own landmark. Starting home at the "Start home by" minute meets the deadline with the margin.
- **A group that's told to turn back is also told of a sooner way,** if a landmark ahead has an earlier return in the table. It's the earliest, and on a tie the nearest, and there's none once the group has turned for home. If turning back would cut into the margin, each way ahead is also timed with no planned stops, but with all rests. Where that gives an earlier minute than the table, it's used. The sentence's shortcut names, when it says "skipping planned stops", and how late it says the way is, are only tested.
- **A shortcut is never offered if it's closed, or if anyone's equipment can't use it,** going by the surfaces, width, slope and steps that are saved for each person. The advised return doesn't count on such a shortcut, even if the group is already on it.
- **No choice of equipment gives someone a limit that's looser than the one recorded as entered.** That record changes only for a limit that differs from what the form suggested. Reading the limits from the form, and saving the record, are only tested.

**The estimate**

- **It covers the whole trip:** each leg still to go, the stops that are planned ahead, and an unbroken route home. Going on, it begins with what's left of the stop at this landmark. Turning back, it keeps that stop only if there's time.
- **It never has anyone moving for longer than they can without their rest,** counting the moving that they've done already.
- **Return legs are timed with their slopes reversed.** So is a part of one: a group that turns round a third of the way along a leg is given a third of that leg's return time.
- **A leg's planned time has its helpers' minutes,** both ways: those that were entered, and 3 for each person whose equipment can't use it.
- **A whole leg is timed for whoever is slowest on it.** It takes the longest of the times under "How a leg is timed", and never less than 75% of its planned time.
- **After a correction, the ticked legs are also judged by the plan as it now stands.** Someone who was removed still counts for the legs before they left. Keeping track of when they left is only tested.
- **Nobody is counted on to beat their entered pace by more than they've shown on that surface.** What's proved is that the gain is no more than the group's ticked legs show, set beside that person's own time for them without helpers. So nobody is counted on to beat that pace because helpers weren't needed, but someone who joins midway gets credit for legs that they didn't do.
- **A leg that isn't ticked off never makes any leg look quicker** than the ticked ones alone would.
- **What's left is judged by time.** A stop runs down from the arrival, and a leg only while the group moves. An overdue leg has as long left as it's past its estimate, up to the whole estimate. But that estimate grows as the leg runs late, so little may be left: 4 minutes, after 60 on a first leg that was planned at 40.

**The ticks**

- **The forecast goes by the ticks.** They give the last landmark, the way that the group is on, whether it has turned for home, when it moved and stood, and the legs that it has done. A tick records what was chosen, from where the group is.
- **A turn leaves the group resting just if it's halted and a rest is due.** That "due" means just when the page says "Rest until", and that the turn then keeps the return that was given, are only tested.
- **"Undo tick" removes nothing without a yes.** It then removes just the last tick, and nothing if the ticks have changed meanwhile. That the question names that tick and its time is only tested.
- **Fixing ticks keeps them in order, and puts none after the time that the Guide shows.** It never changes which landmarks were reached, by which ways, what was planned for each leg, or the record of who was removed. Each ticked leg's time on the move still agrees with the ticks.
- **A fix is accepted just when it fits the rules under "Fixing ticks",** and then adds, removes or retimes only the ticks that it names, apart from setting the group moving at a turn whose rest is removed. Nothing changes if it's refused, if a time is saved as it's shown, or if the ticks have changed meanwhile. The times that a refusal suggests are only tested.

**A shorter stop**

- **An offer meets the deadline, with all rests and the margin, at the moment that it's made.** It may have only seconds to spare. It's for a landmark beyond the advised one, by shortcuts that suit everyone, and there's none once the group has turned for home. Its sentence gives that landmark, stop, length and return.
- **It takes 1 to 15 minutes off one stop that's here or on the way,** and wins back no time that's been spent.
- **No offer is missed, and it's for the nearest landmark, the longest stop and the smallest cut.** Of equal stops, it uses the farthest. This is only partly proved. The search skips most cuts, on the assumption that a minute off a stop wins at most a minute unless it changes the rests. That assumption is only tested.
- **Shortening a stop changes just that stop in the plan,** and nothing if the leg has changed since it was shown. That the button leaves the ticks alone is only tested.

**These are only tested**

- The costs of slopes and surfaces. What's proved is that level pavement takes the entered pace, and that only a descent is quicker, by 30% at most.
- How much the group's estimate learns from each leg, or from one that's overdue.
- That a corrected plan gives no leg less time than if it had been right from the start, provided that nobody has been removed.
- That the figures in **Today's pace** agree with the times that are used.
- That a fixed hike gets the advice and estimates that it would have had if those ticks had been made on time, provided that the plan hasn't changed, and that a rest was due at the same turns.
- That shortening the offered stop gives the offered return, and that no other cut to one stop would be better.
- That a calculation finishes, that a group which keeps to the plan gets back when it was first told, and that turning round doesn't shorten the way home.
- That the route home is the quickest, and has no rest for someone who could get down without one.
- That "Start home by" is the latest minute that would do, and that leaving earlier is on time too, after any rest that's called for.
- That a double tap counts once. That it does so while a slow update holds the second tap back has only been tried by hand.
- All else that's shown or said, such as the minutes to spare, the itinerary, the announcements, the list of ticks, "Did you miss a tick?" and the summary of a finished hike.

Opening offline has only been tried by hand. Nobody has listened to the voice, or checked that it keeps a phone's screen on.

## What the brief left open

- A hike goes out and back, and shortcuts are only for the way home. "Walkers" may be on foot or use rolling walkers, so there are both.
- A person's limits start as guesses for their equipment. Choosing other equipment brings its own guesses, except where something stricter was entered. Each limit that the leader changes counts as entered until they change it again, also after saving, and even if it equals a guess. Emptying a field doesn't change its limit, and choosing equipment fills it in again. For someone whom an older version saved, whatever differs from their equipment's guess counts as entered.
- Everyone stops when anyone rests, and a halt counts for all whose rest is no longer than it. A rest that's due within 5 minutes of a halt is taken there, unless the group is heading home and would be down first. A rest that isn't ticked is taken for slow going, until it's added under **Fix ticks**.
- If starting home now would be late, and finishing a rest first would get there sooner, the page calls for that rest. "Start home by" counts on it.
- There's no GPS, so the group's place between landmarks is judged by time. A correction to the plan after turning round can put that turn farther along the leg, but never nearer.
- The leader has the last word, and can go on against advice. That's also how to take a sooner way, which changes neither the headline nor the buttons. **Speak** gives just its landmark, even if it skips stops. It says that once, and again only after the headline or the plan has changed.
- Someone who's removed counts only for legs that were ticked off by then. A leg that's under way, was turned round on, or is undone and ticked again is judged by those who are left, and can make them look slow. So can a removal in a hike that an older version saved, which has no record of it.
- Removing a rest asks first. A tick stays marked if it's changed back, and an added one stays "Added" when its time is changed. Changing a time may leave a rest with no length, since equal times are allowed.
- The longest stop is the one with the most planned minutes, even if some of them have been spent. A stop of an hour or more is worded as under **Trail**, as in "cut to 1 h 5 min".
- **Shorten the stop** sets the minutes that were shown, even if the clock has just made them too many. The advice then says so, and another offer may follow. It does nothing if another tab has just changed that leg, or within 0.7 seconds of a tick.
- The deadline is on the day that the hike starts, and never rolls over to the next.
- During a hike, anything can be corrected or added, but legs and shortcuts can't be moved or removed. If the group can't get through a shortcut that it's on, close or correct it under **Trail**, and the page turns them back along it. It can't tell whether they're already past the obstacle, so reaching the far end can still be ticked.

## Stet's parts

It uses the starter's look, icons, avatar, data_table, sortable, tabs, dialog, menus, toasts and uploads. It leaves out combobox, since each choice is among a few fixed options; tooltips, since it's meant for a finger; and extra/undo, since the saved log of ticks is its own history. **Fix ticks** is a list of large buttons and not a data_table, since its order is fixed and each row is pressed as a whole.
