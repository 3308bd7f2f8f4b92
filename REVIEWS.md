# Reviews

## 2027-01-08, of 0ef17eb

I drove the built page in Chromium, by touch and by mouse. **I found four bugs,** and changed no code.

These gave no fault:

- 1,500 drawn plans, compared with a model of my own: the headline, each return in the table, and 595 offers, found there by trying every cut.
- 61 drawn hikes with 795 ticks. Each of 29 presses of "Shorten the stop" gave the offered landmark and return, and changed only that stop.
- Odd numbers and names in the forms, two tabs, a reload, opening offline, full storage, a plan's file cut short, the day that the clocks change, and 130 legs with 30 people.

I only read the code for "Fix ticks" and for Speak.

Unless a case says otherwise, the plan has five legs, to L1 through L5, each 1 mile, 4% up, paved and 60 inches wide. Hal has a handcycle at 3.0 mph, and Wen is on foot at 2.4 mph. Each rests 1 minute after every 600. They leave at 8:00, with a margin of 20 minutes and a deadline of 12:25.

### Bugs, worst first

**1. Choosing other equipment can drop a person's limits, and a shortcut that they can't use is then advised.** In both cases Hal starts with a trail wheelchair.

- **Input A:** Hal is saved with Rocky unticked. A level, rocky half mile, Cutoff, leads from L5 to the trailhead, and the deadline is 12:45. Edit Hal: choose Handcycle, set the width to 40, choose Trail wheelchair again, and save.
- **Input B:** Cutoff is a level gravel mile. Edit Hal: untick Gravel, set the steepest slope to 6, and empty the width. Then choose Handcycle, and save.
- **Right:** Hal still can't use rocks (A), or gravel and slopes over 6% (B), and Cutoff isn't offered. README.md says that stricter entries are kept, and SPEC.md that such a shortcut is never offered. If the width isn't touched, the page gets both right, and advises L4 (A) and L3 (B).
- **It did:** in A, Rocky is ticked again: "L5 is within reach. Back at 10:48 AM by Cutoff". In B, Gravel is ticked again and the slope is 15: "L5 is within reach. Back at 11:48 AM by Cutoff". Neither gives a warning.

**2. A double press on an answer to "End this hike?" also presses the button under it.**

- **Input:** L2 has a stop of 20 minutes, and the deadline is 12:50. Start the hike, reach L1 at 8:40, set off, and press "End hike". Then press "Cancel" twice on a 360 × 740 screen, or "End it" twice on a 390 × 844 one. It happened with mouse clicks 0.1 to 0.65 seconds apart, and with taps 0.5 and 0.65 seconds apart, but not with quicker taps.
- **Right:** "Cancel" changes nothing, and "End it" leaves the plan as it is, since the question says "The plan stays". The question about undoing a tick is guarded in this way.
- **It did:** "Cancel" ticks "Turn around", and the page says "Heading home, on time" to a group that's going up. "End it" presses "Shorten the stop", so the saved stop goes from 20 minutes to 14, with no notice and no undo.

**3. Staying until the announced end of a shortened stop can lose the landmark that it was shortened for.**

- **Input:** L2 has a stop of 20 minutes. They reach L1 at 8:40:00, set off at once, and reach L2 at 9:35:20. Press "Shorten the stop", which cuts it to 17 minutes. The page says "Go on as far as L3" and "Planned stop at L2, until 9:53 AM." Wait until 9:53:00.
- **Right:** the group can set off for L3 at the time that it was given. Either that time is earlier, or the advice holds until then.
- **It did:** at 9:53:00 it says "Turn back here", with no offer, and the way on is "Go on against advice". The mistake is on the safe side.

**4. Where an update takes over 0.7 seconds, a double tap counts twice.** I only saw this with a very large plan, and Chromium's processor slowed six times to stand in for a phone. It didn't happen at full speed, with a mouse, or with 40 legs and 15 people.

- **Input:** there are 100 legs of 0.05 miles, with a stop of 60 minutes at L1 and 5 at each other landmark, and the deadline is 8:33 PM. Person i, from 1 to 30, has the equipment that's i mod 4 places after "On foot" in the list, goes at 2.5 + (i mod 7) / 10 mph, and rests 3 + i mod 9 minutes after every 25 + i. The offer cuts L1's stop to 45 minutes. Tap "Shorten the stop" twice, 0.1 to 0.3 seconds apart.
- **Right:** the stop is 45 minutes, since "A double tap shortens only once".
- **It did:** in three tries of four, it also took the next offer, and saved 37 minutes. In three of four, a double tap on "Set off for L1" also made a second tick.

### For the owner to decide

Each of these follows the rules as they're written, but could hurt a group. I saw each on the page.

1. **Should helpers' minutes that weren't needed count as speed?** Wen hikes alone, the deadline is 12:20, and L1's leg has 15 minutes for a gate. It's open, and she takes 30 minutes, exactly her entered pace. The advice goes from L3 to "Go on as far as L5. Back at 11:42 AM", at "25% less time". At her pace that's 12:30, after the deadline. This follows your formula for a share, but not your rule that nobody is counted on for more than they've shown.
2. **Should someone who joins midway get the gain from legs that they didn't do?** Wen alone takes 23 minutes on each of two legs, and the deadline is 1:15 PM. Jo joins at L2, on foot at 1.5 mph. The page times Jo at "20% less time": "Go on as far as L4. Back at 12:06 PM". At Jo's pace that's 12:56.
3. **Should a sooner way down leave out the planned stops?** A level paved mile leads from L5 to the trailhead. The group is on plan to L4, and still there at 11:05. With a 45-minute stop at L5, or a 60-minute one at L4, the page says only "Turn back now. Back at 12:41 PM, 16 min after the deadline." Going on without stopping gets them down at 12:10, before the deadline. The page says so only once the stop is edited.
4. **Should an overdue leg be taken as nearly done?** After 60 minutes on a leg that was planned at 40, it has 4 minutes left, and after 80 it has 8. README.md read as if those were 20 and 40.
5. **Should an offer leave some time in hand?** L3 has a stop of 45 minutes, and the group, on plan, rests from 9:30 on the way there. At 9:40, "Shorten the stop" gives "Go on as far as L3". Ten seconds later it's "Turn back now" again, with another offer.
6. **Should the page ask about a rest that goes on and on?** If "Move on again" is forgotten, the group is taken to be where it stopped, and rested. After 35 minutes of that there's still no "Did you miss a tick?".
7. **Should a hike that's started the evening before use the next day's deadline?** At 8:00 the next morning, it says "No landmark is within reach" and "20 h 59 min short".
8. **Should the page say when its clock has stopped?** After a tick at 9:40, with the device's clock then set back to 8:45, it still shows 9:40, and gives no warning.
9. **Should every usable shortcut have a button?** With two from one landmark, only the quicker can be ticked.
10. **Should closing a shortcut ask whether the group is past the obstacle?** A minute from the trailhead, it gives "Turn back now", and a return that's 71 minutes later.

You've settled the following, and they're still as README.md has them. A 12-inch main leg costs a 36-inch handcycle only 3 minutes. Turning just past a 20-minute gate allows 16 minutes back. A gain uphill counts downhill. Ticking off a late leg can bring a farther landmark within reach. Removing the slowest person midway along a leg makes the others look slow.
