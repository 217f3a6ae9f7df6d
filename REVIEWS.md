# Reviews

## 2027-01-08, of 47869d2

I found two small bugs, both in what the page shows, and none in the plans, counts or times.

### What I tried

All of it was on the built site, in Chromium.

- **253 random sessions,** with about 1,700 presses of *Stay longer* and 1,400 reroutes, on built-in and own sequences, at random paces, with and without a time. A separate model checked the page at each breath: no pose that's ruled out, listed transitions, even sides, the count, beads and time left, the cuts and overruns in the notices, and the summary. It found no difference.
- **The ticket's cases 1 and 4 to 7,** presses up to 30, the keyboard, and the chimes' timing through a press, on the real clock. I didn't hear the chimes or try the voice or the wake lock.
- **All 42 poses** as written, and in 3 and 30 minutes. The slowest press took 170 ms.
- **Eight screen sizes,** through whole sessions. The buttons stay on the screen, and move by 23 pixels at most.
- A mark from a second tab while a question is open, editing and reloading an own sequence, a double click on *Remove*, and damaged saved choices.

### Bugs

1. **A notice covers joints in "What’s sore?".**
   - Input: on a screen of 667 by 375, begin Evening unwind. In Upward reach, choose *Something’s sore*, Wrists and *Find another way*. Within 9 seconds, choose *Something’s sore* again, and tap where Neck is.
   - Right: she can see each joint and mark it, since this is how she says that something hurts.
   - Seen: the reroute's notice lies over the dialog and hides Neck, and the tap marks nothing. She has to dismiss the notice or wait out its 9 seconds. Notices from presses do it too: at 360 by 700, with Evening unwind in 5 minutes, 14 quick presses in Upward reach leave three, which hide the title, Neck and Shoulders.
2. **A joint is named twice.**
   - Input: during a session, choose *Something’s sore* and tick Wrists. Mark Wrists in a second tab, come back, and press *Find another way*.
   - Right: the top bar says "No weight on wrists".
   - Seen: it says "No weight on wrists and wrists".

### For the owner to decide

README.md allows each of these, but they could hurt someone.

- **Should she be able to say that she came out of the first stretch?** In Tired legs, at breath 5 of 5 in Flamingo, left, the only other place on offer is "I haven’t started". That restarts the count, so she does 9 breaths on the left and 5 on the right, and the summary says 5 and 5.
- **Should *Stay longer* work on a right side?** This is README.md's open question. The button is disabled there, so if only her right side is tight, she has to know it while she's still on the left.
- **Should she be told when her marks are lost?** With Wrists marked and one other saved value out of range, the page opened with nothing marked and no notice. I had to damage the saved choices by hand to see it.
- **Should a slower pace warn that she'll run over?** Begin Evening unwind with 10 minutes, and slide the pace from 5 seconds to 10. The time left becomes 20 minutes, but no notice says so, even after a press, since the allowance is in breaths.

## 2027-01-08, of b0904a7

A second review of the same code, looking where the first didn't. I found three small bugs, all in how the page leads her, and none in the plans or the saved choices.

### What I tried

All of it was on the built site, in Chromium.

- **The first screen for 2,524 choices:** each built-in sequence with all 256 sets of marks, and 1,500 random ones, mostly own sequences with a time set. A separate script checked the route's joints and gaps, the totals, the allowance and each sentence about a change. It found no difference.
- **The voice and the wake lock,** by logging the calls to the browser, through a whole session, a gap, pauses, reroutes, hiding and ending. I didn't hear anything.
- **The figure,** at seven moments in each of the 170 movements between two different poses. It stays in its frame. I looked at 16 of them, which change posture.
- **Reordering her own sequence** by mouse, touch and keyboard, and while a second tab removes a row.
- **Double taps** on *Begin*, *Find another way* and the buttons that ask a question, at eight screen sizes, and the focus after each dialog.
- A mark made while the session's tab is frozen or behind the Back button, storage that's blocked or full, a browser with no sound or wake lock, going offline, and ruling out all that's left.
- Large text. At 360 wide with a 24-pixel default font, the page is 463 wide, and *Begin* and half of the joints start off the screen. I only emulated that, so I don't count it as a bug.

### Bugs

1. **After a reroute late in a movement, the count starts while she's still in the pose before.**
   - Input: begin Evening unwind, with Voice. About 4.7 seconds into the movement to Low lunge, left, press the × on Cobra. Keep the answer "In Forward fold", and press *Find another way*.
   - Right: she's led from Forward fold, with a breath to move in. SPEC.md says that it reroutes from the position she's actually in, and README.md that a movement takes one breath.
   - Seen: the notice says "Going on from Forward fold", but the figure is already in Low lunge, and there's no bell or voice. Within 0.4 seconds the page says "Stay in" and "Breath 1 of 5", so she spends the left side's first breath getting there.
2. **The space bar stops pausing.**
   - Input: begin a session, and click the figure or the instructions, or change the pace or the sound. Then press the space bar.
   - Right: it pauses. README.md gives that as its reason for having no shortcuts.
   - Seen: the count goes on, in all four cases.
3. **"There’s nothing left to do" is shown with 3 minutes left.**
   - Input: begin Before sleep, with nothing marked, and follow it past Figure four, right.
   - Right: nothing says that it's over, since Banana and the real Deep rest are still to come.
   - Seen: the route connects through Deep rest, and under "Passing through" the page says "Let everything go. There’s nothing left to do."

### For the owner to decide

SPEC.md and README.md allow each of these, but they could hurt someone.

- **Should a movement be ruled out for a sore lower back?** Only poses are. After the desk, with Lower back marked, says "Roll down slowly" and then "Curl up to sitting", under "No weight on lower back". That movement is drawn as a sit-up with no hands. She's only lying down for Banana, a stand-in that's there "to spare your lower back".
- **Should a stand-in stretch the very joint that's sore?** Tired legs with Hips marked gives Figure four twice and Happy baby, each "to spare your hips". They put no weight on the hips, but the library lists both as hip stretches.
- **Should the voice say how to hold a stretch that comes after a gap?** In Evening unwind with Hips marked, it names Lying leg stretch, left, and tells her to find her own way. It never says "Raise your left leg…", before *I’m there* or after. A cue that *Pause* cuts off isn't said again either.
- **Should a reload ask first?** In Seated fold, near the end of Evening unwind, it goes straight to the first screen. Her place, her breaths and the poses that she declined are gone.
