# Reviews

Bugs 1, 2, 4, 5, 6 and 8 have since been fixed, and questions 1 and 3 settled. The rest stay as they were, and README.md gives them under "Limits".

## 2027-01-08, of 0ef17eb

I drove the built page in Chromium, by touch and by mouse. **I found four bugs,** and changed no code.

These gave no fault:

- 1,500 drawn plans, compared with a model of my own: the headline, each return in the table, and 595 offers, found there by trying every cut.
- 61 drawn hikes with 795 ticks. Each of 29 presses of "Shorten the stop" gave the offered landmark and return, and changed only that stop.
- Odd numbers and names in the forms, two tabs, a reload, opening offline, full storage, a plan's file cut short, the day that the clocks change, and 130 legs with 30 people.

I only read the code for "Fix ticks" and for Speak.

Unless a case says otherwise, the plan has five legs, to L1 through L5, each 1 mile, 4% up, paved and 60 inches wide. Hal has a handcycle at 3.0 mph, and Wen is on foot at 2.4 mph. Each rests 1 minute after every 600. They leave at 8:00, with a margin of 20 minutes and a deadline of 12:25.

### Bugs, worst first

**1. Choosing other equipment can drop a person's limits, and a shortcut that they can't use is then advised.** In both cases Hal starts with a trail wheelchair.

- **Input A:** Hal is saved with Rocky unticked. A level, rocky half mile, Cutoff, leads from L5 to the trailhead, and the deadline is 12:45. Edit Hal: choose Handcycle, set the width to 40, choose Trail wheelchair again, and save.
- **Input B:** Cutoff is a level gravel mile. Edit Hal: untick Gravel, set the steepest slope to 6, and empty the width. Then choose Handcycle, and save.
- **Right:** Hal still can't use rocks (A), or gravel and slopes over 6% (B), and Cutoff isn't offered. README.md says that stricter entries are kept, and SPEC.md that such a shortcut is never offered. If the width isn't touched, the page gets both right, and advises L4 (A) and L3 (B).
- **It did:** in A, Rocky is ticked again: "L5 is within reach. Back at 10:48 AM by Cutoff". In B, Gravel is ticked again and the slope is 15: "L5 is within reach. Back at 11:48 AM by Cutoff". Neither gives a warning.

**2. A double press on an answer to "End this hike?" also presses the button under it.**

- **Input:** L2 has a stop of 20 minutes, and the deadline is 12:50. Start the hike, reach L1 at 8:40, set off, and press "End hike". Then press "Cancel" twice on a 360 × 740 screen, or "End it" twice on a 390 × 844 one. It happened with mouse clicks 0.1 to 0.65 seconds apart, and with taps 0.5 and 0.65 seconds apart, but not with quicker taps.
- **Right:** "Cancel" changes nothing, and "End it" leaves the plan as it is, since the question says "The plan stays". The question about undoing a tick is guarded in this way.
- **It did:** "Cancel" ticks "Turn around", and the page says "Heading home, on time" to a group that's going up. "End it" presses "Shorten the stop", so the saved stop goes from 20 minutes to 14, with no notice and no undo.

**3. Staying until the announced end of a shortened stop can lose the landmark that it was shortened for.**

- **Input:** L2 has a stop of 20 minutes. They reach L1 at 8:40:00, set off at once, and reach L2 at 9:35:20. Press "Shorten the stop", which cuts it to 17 minutes. The page says "Go on as far as L3" and "Planned stop at L2, until 9:53 AM." Wait until 9:53:00.
- **Right:** the group can set off for L3 at the time that it was given. Either that time is earlier, or the advice holds until then.
- **It did:** at 9:53:00 it says "Turn back here", with no offer, and the way on is "Go on against advice". The mistake is on the safe side.

**4. Where an update takes over 0.7 seconds, a double tap counts twice.** I only saw this with a very large plan, and Chromium's processor slowed six times to stand in for a phone. It didn't happen at full speed, with a mouse, or with 40 legs and 15 people.

- **Input:** there are 100 legs of 0.05 miles, with a stop of 60 minutes at L1 and 5 at each other landmark, and the deadline is 8:33 PM. Person i, from 1 to 30, has the equipment that's i mod 4 places after "On foot" in the list, goes at 2.5 + (i mod 7) / 10 mph, and rests 3 + i mod 9 minutes after every 25 + i. The offer cuts L1's stop to 45 minutes. Tap "Shorten the stop" twice, 0.1 to 0.3 seconds apart.
- **Right:** the stop is 45 minutes, since "A double tap shortens only once".
- **It did:** in three tries of four, it also took the next offer, and saved 37 minutes. In three of four, a double tap on "Set off for L1" also made a second tick.

### For the owner to decide

Each of these follows the rules as they're written, but could hurt a group. I saw each on the page.

1. **Should helpers' minutes that weren't needed count as speed?** Wen hikes alone, the deadline is 12:20, and L1's leg has 15 minutes for a gate. It's open, and she takes 30 minutes, exactly her entered pace. The advice goes from L3 to "Go on as far as L5. Back at 11:42 AM", at "25% less time". At her pace that's 12:30, after the deadline. This follows your formula for a share, but not your rule that nobody is counted on for more than they've shown.
2. **Should someone who joins midway get the gain from legs that they didn't do?** Wen alone takes 23 minutes on each of two legs, and the deadline is 1:15 PM. Jo joins at L2, on foot at 1.5 mph. The page times Jo at "20% less time": "Go on as far as L4. Back at 12:06 PM". At Jo's pace that's 12:56.
3. **Should a sooner way down leave out the planned stops?** A level paved mile leads from L5 to the trailhead. The group is on plan to L4, and still there at 11:05. With a 45-minute stop at L5, or a 60-minute one at L4, the page says only "Turn back now. Back at 12:41 PM, 16 min after the deadline." Going on without stopping gets them down at 12:10, before the deadline. The page says so only once the stop is edited.
4. **Should an overdue leg be taken as nearly done?** After 60 minutes on a leg that was planned at 40, it has 4 minutes left, and after 80 it has 8. README.md read as if those were 20 and 40.
5. **Should an offer leave some time in hand?** L3 has a stop of 45 minutes, and the group, on plan, rests from 9:30 on the way there. At 9:40, "Shorten the stop" gives "Go on as far as L3". Ten seconds later it's "Turn back now" again, with another offer.
6. **Should the page ask about a rest that goes on and on?** If "Move on again" is forgotten, the group is taken to be where it stopped, and rested. After 35 minutes of that there's still no "Did you miss a tick?".
7. **Should a hike that's started the evening before use the next day's deadline?** At 8:00 the next morning, it says "No landmark is within reach" and "20 h 59 min short".
8. **Should the page say when its clock has stopped?** After a tick at 9:40, with the device's clock then set back to 8:45, it still shows 9:40, and gives no warning.
9. **Should every usable shortcut have a button?** With two from one landmark, only the quicker can be ticked.
10. **Should closing a shortcut ask whether the group is past the obstacle?** A minute from the trailhead, it gives "Turn back now", and a return that's 71 minutes later.

You've settled the following, and they're still as README.md has them. A 12-inch main leg costs a 36-inch handcycle only 3 minutes. Turning just past a 20-minute gate allows 16 minutes back. A gain uphill counts downhill. Ticking off a late leg can bring a farther landmark within reach. Removing the slowest person midway along a leg makes the others look slow.

## 2027-01-08, a second review, of 30f4958

The code is as it was above, so those four bugs and ten questions still stand. I drove the released page in Chromium, and looked where that review didn't: "Fix ticks", Speak, rehearsals, a killed browser, and the other double taps. **I found five more bugs,** and changed no code.

These gave no fault:

- 224 drawn hikes with 1,479 tries under "Fix ticks", many of them at the edge of what's allowed. Each was accepted or refused as a model of my own said. After a reload, each fixed hike's Guide matched, word for word, one whose ticks were made at those times.
- "Fix ticks" on 320 × 568 and 667 × 320 screens, and with 360 ticks, 100 legs and 30 people.
- Killing the browser 0.1 to 5 seconds after a tick, which lost nothing.
- A form that's open while another tab changes the same person or shortcut, or removes the shortcut's landmark.
- Moving a leg past the other end of its shortcut, ticking by keyboard, and numbers in Spanish, German and Arabic browsers.

I recorded what Speak says, and when it asks to keep the screen on, through stand-ins. I haven't heard the voice, or used a real phone.

Unless a case says otherwise, the plan is the one with five legs above, and they reach L1 at 8:40.

### Bugs, worst first

**5. A slow double tap on a bin removes a person or a leg, since it also answers the question.**

- **Input:** open the sample on a 390 × 844 screen. Under Trail, scroll until the bin beside Aspen Grove is about 470 pixels from the top, where the question's "Remove" will be. Tap it twice, 0.5 to 0.68 seconds apart. The same goes for Theo under Group. It didn't happen with taps up to 0.4 seconds apart.
- **Right:** "Remove Aspen Grove?" stays open, and nothing is removed. The page takes presses within 0.7 seconds for one tap elsewhere, and README.md says that a double tap counts once.
- **It did:** it removed the leg, or Theo, with no notice and no undo. The trip to Marmot Lake then has "39 min to spare" in place of 7.

**6. Following "Turn back now" during a rest throws away the rest so far, and can make the group late.**

- **Input:** Hal rests 10 minutes after every 60. They set off from L1 at once, and stop for his rest at 9:00. At 9:09, change the deadline to 10:10. The page says "Turn back now", "Back at 9:46 AM, with 4 min to spare" and "Rest until 9:10 AM, for Hal." Press the large button, "Turn around", and then "Stop for a rest" at once.
- **Right:** nobody has moved, so Hal has a minute of rest left, and they're back at 9:46. Or else the headline and the large button wait for the rest to end. Turning at 9:10 does give 9:46.
- **It did:** "Heading home, running late. Back at 9:55 AM, 5 min into your margin", and "Rest until 9:19 AM, for Hal." A group that obeys stays out 9 minutes longer.

**7. Speak announces a planned stop at a landmark that the group hasn't reached.**

- **Input:** L1 has a stop of 20 minutes. Turn on Speak, set off at 8:00, and still be on the way at 8:42. It depends on the second at which the page reads its clock, every 10 seconds, and happened for five of the ten.
- **Right:** no stop is said to have begun until they reach L1, since "A stop runs down from the arrival".
- **It did:** under "On the way to L1", it showed and said "Planned stop at L1, until 9:00 AM", or 9:01 or 9:02. Those are the words that it uses on arriving. The line soon goes from the screen, but nothing that's spoken takes it back.

**8. A slow double tap on "We’ve reached Trailhead" can erase the hike.**

- **Input:** head back from L1. On a 412 × 915 screen, scroll until that button is about 105 pixels from the top. Tap its right end twice, 0.5 to 0.68 seconds apart. It also happened at 390 × 844, with the button 45 pixels from the top. It didn't with taps up to 0.4 seconds apart, or with the page unscrolled.
- **Right:** it ticks once, and shows "Everyone’s down", with the day's times and "Fix ticks".
- **It did:** the page jumped, and the second tap pressed "End hike", which doesn't ask once everyone's down. All the ticks and the summary were gone.

**9. In a rehearsal, "Skip to next tick" skips past the landmark when the group goes on against advice.**

- **Input:** the deadline is 10:00. Rehearse as far as L1, and press "Go on against advice". "Skip to next tick" is grayed out, so press "+5 min". Then skip five times.
- **Right:** it goes to 9:20, when the table says that they arrive at L2, or else it stays grayed out.
- **It did:** it went to 8:48, 8:53, 9:01, 9:13 and 9:34, and no tick was due at any of those. Ticking L2 then gave "16% more time" for the rest of the rehearsal.

### For the owner to decide

I saw each of these on the page. The first three could hurt most.

11. **Should the page question a deadline that's late at night?** With 12:25 PM in "Be down by", typing 1145 to bring it forward gives 11:45 PM. The advice goes from L3 to a green "Go on as far as L5. Back at 1:20 PM, with 10 h 5 min to spare." That banner doesn't name the deadline.
12. **Should Speak say when to start home, and when a stop is over?** At the turning point it says only "Turn back here", while the screen adds "Start home by 11:05 AM". Its next words are "Turn back now", once 11:05 has passed and the margin is being spent. It also says nothing when a planned stop ends.
13. **Should a sooner way say that it needs helpers?** The leg to L5 has steps, and 10 minutes for "Carry Hal up the ledges", and a level paved mile, Cutoff, leads from L5 to the trailhead. At L4 at 11:05, the Guide says "There’s a sooner way by L5 and Cutoff: down at 12:23 PM". Nothing on that screen mentions the carry.
14. **Should Speak stay on after a reload?** The hike comes back, but Speak is off, and only its button shows that. A leader who's listening for "Turn back now" won't hear it.
15. **Should a rehearsal from an earlier day be ended, or stand out more?** The next morning it's still open, with the same tick buttons. At 11:40, after real ticks, it says "8:00 AM" and "Go on as far as L4". On a phone there's a "Rehearsal" badge with its two buttons, but "The clock only moves when you move it" is hidden.
16. **Should going on count on finishing a rest, as going home does?** Hal rests 10 minutes after every 60, the deadline is 10:50, and they stand at L1. At 8:49 it's "Turn back here", with L2 "7 min short". At 8:50 it's "Go on as far as L2". Nothing said that waiting a minute would do it.
17. **Should a rest that's listed as 10 minutes count as 10?** With Hal as in 16, "Stop for a rest" is ticked at 9:00:20, and the missing "Move on again" is added at 9:10. The list shows 9:00 to 9:10, but that's 20 seconds short, so at L2 the page calls for his whole rest again.
18. **Should a group that has turned for home be able to go on again?** They turn round at 8:45 for a dark cloud, and are back at L1 at 8:48, with "2 h 53 min to spare". If it clears, the only tick is "Head back to Trailhead", unless they undo ticks that were true.
