# Flowing Stretch

Flowing Stretch is a web page that leads you through an evening stretch, and finds a way around whatever is sore today. You pick a sequence and mark the joints to keep weight off. The page swaps the poses that load them, finds the movements between poses, and leads you with a stick figure, counted in breaths. If you decline a pose partway through, it finds another way from where you are.

**No physiotherapist has checked its poses, their joints or the transitions.**

## Running it

The page runs in the browser, with no server. It's written in Stet, whose pages are experimental, and it has only been tried in Chromium. Run this, and open the address that it prints:

```sh
stet run --watch
```

To check it, run `stet prove --thorough` and then `stet test --thorough --scripts`, which needs Chromium.

## A first session

Say that your wrists are sore. This example starts from a page with no saved choices, and a test in site/src/app.tests follows it.

1. Leave *Evening unwind* selected, and tick *Wrists*. The plan says "About 9 minutes", "13 stretches" and "11 connecting poses". A *stretch* is a pose that you're there to hold, and a *connecting pose* is one on the way to it.
2. Read what has changed. Two stretches load your wrists, so each has a *stand-in*:

   > Seated cat and cow in place of Cat and cow, to spare your wrists.
   >
   > Seated cactus in place of Cobra, to spare your wrists.
3. Press *Begin*. You have one breath to move into Upward reach. When the count says "Breath 1 of 3", press *Pause*, so that you have time to read on.
4. Press *Stay longer*. The count becomes "Breath 1 of 5".
5. Say that you don't feel like lunging. In the row of poses to come, press the × on "Low lunge, left". The page asks where you are, so keep "In Upward reach" and press *Find another way*. This is a *reroute*, which plans the rest of the session again, and a notice says what changed:

   > Going on from Upward reach. Flamingo in place of Low lunge.
6. Press *Resume*, and follow the figure to the end. The summary says "You held 13 stretches for 70 breaths."

*Not this pose* and *Something’s sore* reroute in the same way. Before you begin, you can also say how long you've got, set the pace, choose chimes or a voice, or build your own sequence from the 42 poses under *Poses*.

## The rules

**A rule that begins in bold is proved,** apart from anything that it says is only tested. The other rules aren't proved. [What's proved and what's only tested](#whats-proved-and-whats-only-tested) says how far each kind of check goes.

### Sore joints

A pose is *ruled out* if it loads a joint that you've marked, or if you've declined it.

- **You put no weight on a sore joint.** Neither the current pose nor any later one is ruled out. Nor is the figure given a pose to move out of that loads a marked joint.
- **You do no sit-up with a sore back.** With Lower back marked, each listed movement between sitting and lying on your back has the words "Lie down by way of your side" or "Roll onto your side to sit up", and the figure is given no pose to move out of. No movement then has "Roll down slowly" or "Curl up to sitting".
- For that side roll, the figure simply appears in the new pose, in the preview too. It still takes one breath, and isn't a gap.
- A pose loads a joint if it presses it into the floor, props the body on it, or hangs weight from it while it's bent. So standing on two straight legs counts for the ankles and not the knees, and lying flat or rolling over counts for nothing. "Soft knees" means unlocked, so Forward fold is offered for sore knees. Child’s pose loads the neck. Puppy doesn't, since the arms take the weight and the head stays off the floor.
- A mark covers both sides of the body, since every one-sided pose is done on both. Marks stay until you clear them, and the library hides the poses that load a marked joint.

### The route

A *gap* is a movement for which the library lists no transition. At a gap, the page says so and waits for you.

- **No transition is made up.** Each movement to come is a listed transition, or else the session reports a gap when it gets there. It leaves a gap only if every way around needs a pose that's ruled out or one-sided.
- **The sides are even.** Unless its pose is ruled out, each left side is followed by its right, planned for the same breaths, and no right side comes without its left.
- **Your stretches are kept,** in order, unless they're ruled out or cut for time. With "As written", nothing is cut, and each has its written breaths unless you stay longer.
- **No breath is skipped.** Each moves the count on by one, and only a reroute ends a pose early.
- **Each stretch gets its planned breaths.** Unless its pose is ruled out, a stretch that's over is counted once, for exactly those breaths, however often you came out.
- **"There’s nothing left to do" comes only at the end.** Deep rest has that cue just when it's the last step. Anywhere earlier, its cue is "Lie flat, and let the floor take your weight."
- A movement takes one breath, and a connecting pose is held for one. A one-sided pose is never used to connect, even if that leaves a gap.

### Stand-ins

- **A stand-in has the aim of the stretch that you asked for,** even if it replaces another stand-in, and only a stretch that's ruled out gets one. With "As written", it has that stretch's written breaths, unless you stay longer in the stand-in itself. With a time set, it's fitted like any other stretch.
- **Stand-ins add no gap and no repeat.** Before it's fitted to your time, a plan has no more gaps than it would have without the stand-ins that you haven't begun. None of those is the same pose as the stretch before it or after it. Ending with no way to a restful pose counts as a gap, and the way back to a stretch that you've begun isn't counted.
- If the session would otherwise end in a pose with no listed way to any restful one, such as Downward dog with a sore back and knees, a stand-in may follow it across a gap, since you have to get out of it anyway.
- A stand-in is never the next of your own stretches, even with other stand-ins between them. So Tired legs with sore hips leaves out Downward dog, rather than do Lying leg stretch twice.
- If no stand-in fits, the pose is left out and the page says so.
- A pose that's ruled out after its first side loses its second. Any stand-in is done on both sides, and the summary shows the breaths that were counted.
- A reroute keeps a stand-in that will still do. It replaces or drops one that would now add a gap or a repeat, and says so. But once you've begun a stand-in, you finish it on both sides unless you rule it out, even across a gap. One that you came out of, or lengthened, counts as begun.

### Rerouting

- **You can say where you are.** The places on offer are the last stretch, each connecting pose since and the current pose, in order and each once.
- A position that comes twice is listed where it came last. Once you pick an earlier position, the poses after it aren't offered again until the route passes through them.
- **A reroute starts where you say that you are.** It changes nothing before that. If you can stay in your pose, its count goes on from where it was.
- **You have time to move.** If you say that you're in an earlier pose, or haven't started, your answer leaves no count running, and the clock at the start of a breath. It's only tested that the page then leads the movement from its beginning, with the figure, the bell and the voice, and that the unfinished breath isn't spent.
- What you rule out during a session stays out until it ends. A mark that you make in another tab reroutes the session at once, from where the figure is.
- After *Never mind*, or a mark from another tab that doesn't change the movement, the movement carries on from where it was. If another tab marks Lower back while you're rolling down or curling up, it begins again in the new words.

### Coming out of a stretch

If a breath of the current stretch is finished and you pick an earlier position, the page asks what happened. With "I came out of it", it leads you back. It doesn't ask when that and "I never went in" would do the same.

- **You keep the breaths that you finished.** A reroute adds none, and loses none unless you say "I never went in" or "I haven’t started".
- **If you came out partway through a stretch, it comes next,** and goes on from the breath that you were on. If it's ruled out, then or on the way back, it's counted once, with what you finished.
- A stand-in for such a stretch has a whole hold of its own.
- With "I never went in" or "I haven’t started", the breaths don't count. But once you've come out of a stretch, "I never went in" means that you never went back in, so you lose only the breaths since.

### Fitting your time

"How long have you got?" is "As written", or 3 to 30 minutes, and it's remembered. Your *allowance* is the whole breaths that fit in those minutes at your pace, and movements and connecting poses count toward it. *Fitting* changes holds and *cuts* stretches to meet it. That happens at *Begin*, and again after each reroute or press of *Stay longer*, with the breaths that are unspent.

- **The allowance is fixed at *Begin*.** Each breath that's led to its end is spent, even if you take it back. The movement across a gap is planned as one breath, as in the time left, but isn't spent. It's only tested that waiting spends nothing.
- **A session runs over only if it can't be shortened.** Every stretch that you haven't begun was then put at its shortest, and none of them could be cut, by the rule on cuts below.
- **Fitting leaves alone what you've begun.** A stretch that you stay in, that you've lengthened, or that has a breath counted on either side, keeps its hold on both sides, and isn't cut.
- **A fitted hold is within its limits.** It's at least 3 breaths, or as written if that's fewer. It's at most 30, and unless you stay longer, at most three times as written. For a stand-in, that's as written for the stretch that you asked for.
- **Fitting adds no gap,** and puts no stand-in that you haven't begun beside the same pose. It keeps the last stretch, and cuts nothing if shorter holds are enough.
- **Fitting leaves no breath spare** that a stretch you haven't begun could take.
- Cuts come first, and two sides are always treated together. With every hold at its shortest, stretches are left out one at a time until the plan fits. A stretch can't be cut if it's the last, or if its going would save nothing, add a gap or make a repeat of a stand-in that you haven't begun. Of the rest, one whose aim another stretch has, done or to come, goes first, then the one that saves the most, then the earliest. A stretch is done if the summary will have any of its breaths.
- What's spare is then shared out a breath at a time, until no hold can grow. Each goes to the hold that's the smallest fraction of its written breaths, or to the earliest on a tie.
- A stretch that's cut gets no stand-in and doesn't come back, though its pose may still connect or stand in. The page names the stretch that you asked for, after the other changes and in the sequence's order.
- A stand-in that cuts leave before a gap stays, if the sequence has that gap as written too. So After the desk, with Wrists and Knees in 3 minutes, opens with Forward fold and then a gap. A reroute weighs it again, if you haven't begun it.
- The page says when a sequence can't fill your minutes. If the rest of a session can't fit, the notice says how many minutes it runs over, at your current pace.

### Staying longer

- **A press of *Stay longer* adds two breaths, up to 30,** to the stretch that you're in, and to its right side if you're on the left. Beyond that, it only fits what you haven't begun, so with "As written" the other poses keep their holds. It doesn't change the allowance, or weigh the stand-ins again as a reroute does.
- **A press does nothing** in a movement, in a connecting pose, on a right side or at a hold of 30. It's only tested that the button is disabled then. The sides have to match, so if only your right is tight, press it while you're on the left.
- **A press never skips, repeats or restarts a breath.** Your pose, your count and the breaths spent stay as they were. It's only tested that the breath carries on with no further chime, and that a paused session stays paused.
- **A longer hold is kept.** A stretch that you've lengthened counts as begun, even if no breath of it is finished, or you then say "I never went in" or "I haven’t started". So unless its pose is ruled out, it keeps that hold through any reroute, isn't cut or swapped, and gets all those breaths.
- **No stand-in inherits the extra breaths.** That's proved for "As written". With a time set, fitting may make a stand-in longer or shorter, like any hold that you haven't begun. It's proved to stay within its limits, and how long it gets is only tested.
- The extra breaths aren't saved, so the next session is planned without them.

### Notices

- A notice shows for 9 seconds.
- A reroute's notice names the first two changes, and counts the rest.
- A press's notice names each new cut and then any overrun. With neither, there's no new notice.
- Presses share one notice. While it shows, a press that has something to say replaces it, for 9 seconds afresh. The new one has the cuts that the old one named, then the new cuts, then only the latest overrun.
- No notice hides part of a question. Opening one clears the notices, and a notice that arrives while it's open waits until it closes, and then has its whole time.
- Up to three notices show or wait, and a fourth replaces the oldest. *End it* and *Done* clear them.

### Pausing and the keyboard

- In a session with no question open, the space bar does what the main button does, wherever you last clicked, even on *Stay longer*.
- A control that you reached by the Tab key keeps its usual keys. The pace has no use for the space bar, so it pauses there too.
- Hiding the page pauses a session.

## What's proved and what's only tested

The rules in bold are proved for any sequence, sore joints and time, and after any number of reroutes and presses. Their claims are mostly in site/src/rules. Those about words are in cues.stet, and the one about the clock is in practice.stet. A stretch that's left out is also proved to be on the list of changes that the page is given, marked as for time if it was cut.

The proofs stop at what the page is given. Apart from the clock's fresh start, they say nothing about the page itself: what it passes to the session, when it counts a breath, or what it draws and says. They also take the library's joints, aims, postures and transitions as given.

These things are only tested:

- The library's joints match a second list, which is written a joint at a time and reflects the same judgment. No drawing of a pose or a transition plainly rests on a neck, shoulder, elbow, wrist, knee or ankle that isn't listed for it, where a head on the floor counts for the neck unless you're lying flat. The lower back and the hips have only the second list. The transitions that change posture or side match a second list too, but the others and the aims don't have one.
- Each right side's cue and drawing mirror the left's, and each left's cue names the left.
- The choice of stand-in and route isn't proved, and the proofs would allow a plan with no stand-ins at all. Tests show that a stretch that's ruled out gets a sensible one, and that a route is short. Each built-in sequence is planned with all 256 sets of sore joints. With sore wrists, back or knees, it's also rerouted from every step, for each joint and each pose to come.
- Which stretches are cut, when the cutting stops and which hold gets each spare breath are compared with a slow model, on generated sessions, reroutes and presses. That a session fits at *Begin* is tried with each pose as the last, in the least time that you can set.
- The rule on running over relies on the count of breaths left, and it's only tested that this reaches zero just as the session ends. So is working out the allowance from your minutes.
- The page draws what the session holds, and the count, beads, route, time left and summary show a longer hold. The pace, the totals and the times are right, and it tells you which stretches were swapped, left out or cut. It asks whether you came out when it should, and the places and buttons can be reached on a phone. A session under way has every marked joint, whichever tab marked it.
- Which notices show, in what words and for how long is compared with a plain model, on generated presses, questions and marks from another tab.
- The space bar is tried after a click anywhere on the screen, and after tabbing to each of the session's controls.
- Tests also cover editing your own sequence, saving your choices, and which sounds are asked for.

Nothing checks how the chimes and the voice sound, or that the screen stays lit during a session.

## Limits

- A stand-in puts no weight on a sore joint, but may stretch it. Tired legs with Hips marked has Figure four and Happy baby.
- You can't say that you came out of the first stretch. The only earlier place is "I haven’t started", which restarts its count, so you may do more breaths on that side than the summary shows.
- The allowance is in breaths, so slowing the pace after *Begin* can take you past your minutes. The time left shows it, but no notice does.
- The voice doesn't say how to hold a stretch that comes after a gap, and a cue that *Pause* cuts off isn't said again.
- Reloading the page ends a session without asking, and your place, your breaths and the poses that you declined are gone.
- Saved choices that can't be read are reset, marks included, with no notice.
- Removing a pose from your own sequence has no undo.
- If you tick a joint in "What’s sore?" and another tab marks it before you answer, the top bar names it twice.
- With very large text on a narrow phone, such as a 24-pixel font at 360 wide, *Begin* and some joints start off the screen.

## The code

| In site/src | What it has |
|-|-|
| rules/ | The library, the route search, the planner and the fitting, with no vars or views. pairs.stet, gaps.stet, postures.stet, stand_in_promises.stet and fit_promises.stet define the words that the claims use |
| rules/session.stet, rules/session/ | The session and its claims, with a part for each job: counting, places, rerouting, staying longer and fitting |
| figure/ | The figure's geometry, which is worked out in three dimensions and then flattened |
| choices.stet, practice.stet, question.stet | The saved choices, the session under way with its clock, and the question that's open |
| cues.stet, sounds.stet | The words that lead you, and when the chimes and the voice are heard |
| notice_words.stet, notice_list.stet, notice_board.stet | What a notice says, which notices replace others, and the ones that the page has now |
| keys.stet | The space bar and the focus |
| views/ | The screens, each with its own styles |

Tests are filed by subject, beside the code that they test, and helpers.tests has what the page's tests share.

The page uses Stet's look, icons, tabs, dialog, toasts and sortable list. A plain toast can't be taken back, so each notice is the kind that has a button, with the button hidden. It leaves out MultiSelect, since all eight joints fit on the screen, and tooltips, since nobody can hover from a mat. The time is a plain select, like the sound. It also leaves out the shortcuts widget, which hears no space bar while a select has the focus, as it does after you pick a sound.
