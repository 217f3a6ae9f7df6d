# Reviews

## 2027-01-08, of 47869d2

I found two small bugs, both in what the page shows, and none in the plans, counts or times.

### What I tried

All of it was on the built site, in Chromium.

- **253 random sessions,** with about 1,700 presses of *Stay longer* and 1,400 reroutes, on built-in and own sequences, at random paces, with and without a time. A separate model checked the page at each breath: no pose that's ruled out, listed transitions, even sides, the count, beads and time left, the cuts and overruns in the notices, and the summary. It found no difference.
- **The ticket's cases 1 and 4 to 7,** presses up to 30, the keyboard, and the chimes' timing through a press, on the real clock. I didn't hear the chimes or try the voice or the wake lock.
- **All 42 poses** as written, and in 3 and 30 minutes. The slowest press took 170 ms.
- **Eight screen sizes,** through whole sessions. The buttons stay on the screen, and move by 23 pixels at most.
- A mark from a second tab while a question is open, editing and reloading an own sequence, a double click on *Remove*, and damaged saved choices.

### Bugs

1. **A notice covers joints in "What’s sore?".**
   - Input: on a screen of 667 by 375, begin Evening unwind. In Upward reach, choose *Something’s sore*, Wrists and *Find another way*. Within 9 seconds, choose *Something’s sore* again, and tap where Neck is.
   - Right: she can see each joint and mark it, since this is how she says that something hurts.
   - Seen: the reroute's notice lies over the dialog and hides Neck, and the tap marks nothing. She has to dismiss the notice or wait out its 9 seconds. Notices from presses do it too: at 360 by 700, with Evening unwind in 5 minutes, 14 quick presses in Upward reach leave three, which hide the title, Neck and Shoulders.
2. **A joint is named twice.**
   - Input: during a session, choose *Something’s sore* and tick Wrists. Mark Wrists in a second tab, come back, and press *Find another way*.
   - Right: the top bar says "No weight on wrists".
   - Seen: it says "No weight on wrists and wrists".

### For the owner to decide

README.md allows each of these, but they could hurt someone.

- **Should she be able to say that she came out of the first stretch?** In Tired legs, at breath 5 of 5 in Flamingo, left, the only other place on offer is "I haven’t started". That restarts the count, so she does 9 breaths on the left and 5 on the right, and the summary says 5 and 5.
- **Should *Stay longer* work on a right side?** This is README.md's open question. The button is disabled there, so if only her right side is tight, she has to know it while she's still on the left.
- **Should she be told when her marks are lost?** With Wrists marked and one other saved value out of range, the page opened with nothing marked and no notice. I had to damage the saved choices by hand to see it.
- **Should a slower pace warn that she'll run over?** Begin Evening unwind with 10 minutes, and slide the pace from 5 seconds to 10. The time left becomes 20 minutes, but no notice says so, even after a press, since the allowance is in breaths.
