# Flowing Stretch

A guided evening stretch that finds a way around whatever is sore today. It runs in the browser, with no server. It's written in Stet, whose pages are experimental, and it has only been tried in Chromium.

1. **Pick a sequence,** or build your own from the 42 poses under *Poses*. Do it as written, or say how long you've got.
2. **Mark what to keep weight off.** The page swaps the poses that load it, finds the connecting poses and shows the route.
3. **Begin.** A stick figure leads you through it, counted in breaths, with chimes or a voice. Press *Stay longer* for two more breaths in a stretch.
4. **Change your mind** with *Not this pose*, *Something's sore*, or the × on a later pose. Confirm which pose you're in, and the page finds another way from there. If you came out of a stretch, you keep its breaths.

To run it, use `stet run --watch`, and open the address that it prints. To check it, use `stet prove --thorough` and `stet test --thorough --scripts`, which needs Chromium.

## The rules, and what's proved

A *stretch* is a pose that you're there to hold, and a *connecting pose* is one on the way to it. A pose is *ruled out* if it loads a joint that you've marked, or you've declined it. A *stand-in* takes its place, and a *reroute* plans the rest of the session again. A *gap* is a movement with no listed transition. If you set a time, your *allowance* is that time in breaths, and *fitting* changes holds and cuts stretches to meet it.

These rules are proved for any sequence, sore joints and time, and after any number of reroutes and presses of *Stay longer*. Their claims are mostly in site/src/rules/session.stet and the files beside it. Those about words are in cues.stet, and the one about the clock is in practice.stet.

### The plan

- **No weight on a sore joint.** Neither the current pose nor any later one is ruled out. Nor is the figure given a pose to move out of that loads a marked joint.
- **No sit-up with a sore back.** With Lower back marked, each listed movement between sitting and lying on your back has the words "Lie down by way of your side" or "Roll onto your side to sit up", and the figure is given no pose to move out of. No movement then has "Roll down slowly" or "Curl up to sitting".
- **No made-up transitions.** Each movement to come is a listed transition, or else the session reports a gap when it gets there. It leaves a gap only if every way around needs a pose that's ruled out or one-sided.
- **Even sides.** Unless its pose is ruled out, each left side is followed by its right, planned for the same breaths, and no right side comes without its left.
- **Your stretches are kept,** in order, unless they're ruled out or on the list of cuts for time. With "As written", nothing is cut, and each has its written breaths unless you stay longer.
- **A stand-in has the aim of the stretch that you asked for,** even if it replaces another stand-in. With "As written", it has that stretch's written breaths too, unless you stay longer in it. With a time set, it's fitted like any other. Only a stretch that's ruled out gets one.
- **Stand-ins add no gap and no repeat.** Before it's fitted, a plan has no more gaps than it would have without the stand-ins that you haven't begun. None of those is the same pose as the stretch before it or after it. Ending with no way to a restful pose counts as a gap, and the way back to a stretch that you've begun isn't counted.

### Counting and rerouting

- **No breath is skipped.** Each moves the count on by one, and only a reroute ends a pose early.
- **Each stretch gets its planned breaths.** Unless its pose is ruled out, a stretch that's over is counted once, for exactly those breaths, however often you came out.
- **"There’s nothing left to do" comes only at the end.** Deep rest has that cue just when it's the last step. Anywhere earlier, its cue is "Lie flat, and let the floor take your weight."
- **You can say where you are.** The places on offer are the last stretch, each connecting pose since and the current pose, in order and each once.
- **A reroute starts where you say that you are.** It changes nothing before that. If you can stay in your pose, its count goes on from where it was.
- **You have time to move.** If you say that you're in an earlier pose, or haven't started, your answer leaves no count running, and the clock at the start of a breath. That the page then leads a whole breath of movement, with the figure, the bell and the voice, is only tested.
- **You keep the breaths that you finished.** A reroute adds none, and loses none unless you say "I never went in" or "I haven’t started". If you came out partway through a stretch, it comes next, and goes on from the breath that you were on. If it's ruled out, then or on the way back, it's counted once, with what you finished.

### Your time

- **A session runs over its allowance only if it can't be shortened.** Every stretch that you haven't begun was then put at its shortest, and none of them could be cut, by the rules under "Fitting the time". Each breath that's led is spent, and nothing takes one back or changes the allowance. It's counted in breaths, so slowing the pace after Begin takes you past your minutes.
- **Fitting leaves alone what you've begun.** A stretch that you stay in, that you've lengthened, or that has a breath counted on either side, keeps its hold on both, and isn't cut.
- **Fitting adds no gap,** and puts no stand-in that you haven't begun beside the same pose. It keeps the last stretch, and cuts nothing if shorter holds are enough.
- **A fitted hold is within its limits,** which are under "Fitting the time". Fitting leaves no breath spare that a stretch you haven't begun could take.

### Pressing *Stay longer*

- **A press adds two breaths, up to 30,** to the stretch that you're in, and to its right side if you're on the left. Beyond that, it only fits what you haven't begun. It does nothing in a movement, a connecting pose or a right side, or at 30.
- **A press never skips, repeats or restarts a breath.** Your pose, your count and the breaths spent stay as they were.
- **A longer hold is kept.** Unless its pose is ruled out, a stretch that you've lengthened keeps that hold through any reroute, and gets all those breaths.
- **No stand-in inherits the extra breaths.** That's proved for "As written". With a time set, fitting may make any hold that you haven't begun longer or shorter, a stand-in's included. It's proved to stay within its limits, and how long it gets is only tested.

### Where the proofs stop

A stretch that's left out is proved to be on the list of changes that the page is given, marked as for time if it was cut. The words for a sore back and for Deep rest are proved to be the ones that the page is given. Beyond that, and the clock's fresh start, the proofs say nothing about the page: what it passes to the session, when it counts a breath, or what it draws and says. They take the library's joints, aims, postures and transitions as given.

These are only tested:

- **The library.** Each pose's joints match a second list, which is written a joint at a time and reflects the same judgment. No drawing of a pose or a transition plainly rests on a neck, shoulder, elbow, wrist, knee or ankle that isn't listed for it, where a head on the floor counts for the neck unless you're lying flat. The lower back and the hips have only the second list. The transitions that change posture or side match a second list too, but not the others, or the aims.
- **Left and right.** Each right side's cue and drawing mirror the left's, and each left's cue names the left.
- **The page.** It draws what the session holds, says so at each gap and waits there, and tells you which stretches were swapped or left out. It asks whether you came out when it should, and the places and buttons can be reached on a phone. A session under way has every marked joint, whichever tab marked it. The library hides the poses that load a marked joint. The pace, the totals and the times are right.
- **The choice of stand-in and route.** The proofs would allow a plan with no stand-ins at all. That a stretch that's ruled out gets one, that it's a sensible one and that it's kept while it will still do is only tested, and so is that a route is short. Each built-in sequence is planned with all 256 sets of sore joints. With sore wrists, back or knees, it's also rerouted from every step, for each joint and each pose to come.
- **The choice of cuts and holds.** Which stretches go, that the cutting stops as soon as the rest fit, and which hold gets each spare breath are compared with a slow model, on generated sessions, reroutes and presses. That a session fits at Begin is tried with each pose as the last, in the least time that you can set.
- **What the page does with your time.** It works out the allowance, names the cuts, and says when a session runs over or can't fill your minutes. The rule on running over relies on the count of breaths left, and that this reaches zero just as the session ends is only tested too.
- **The *Stay longer* button.** The count, beads, route, time left and summary show the longer hold. The clock and the chimes carry on, a pause stays, and so does the space bar's job. Its notices are right. That a session with no press is as it was before the button rests on the older tests, whose answers didn't change.
- **The notices.** Which of them show, in what words and for how long is compared with a plain model, on generated presses, questions and marks from another tab.
- **The space bar,** after a click anywhere on the screen, and after tabbing to each of the session's controls.
- Editing your own sequence, saving your choices, and which sounds are asked for.

Nothing checks how the chimes and the voice sound, or that the screen stays lit during a session.

## Fitting the time

"How long have you got?" is "As written", or 3 to 30 minutes, and it's remembered.

- **The allowance** is the whole breaths that fit in those minutes at your pace, and is fixed at Begin. Movements and connecting poses count. Each breath that's led to its end is spent, even if you take it back. Waiting spends nothing. So the movement across a gap is planned as one breath, as in the time left, but isn't spent.
- **A hold** is at least 3 breaths, or as written if that's fewer. It's at most 30, and unless you stay longer, three times as written. A stand-in has the written breaths of the stretch that you asked for, and two sides are always treated together.
- **Cuts come first.** With every hold at its shortest, stretches are left out one at a time until the plan fits. It's never the last, or one whose going would save nothing, add a gap or make a repeat of a stand-in that you haven't begun. One whose aim another stretch has, done or to come, goes first, then the one that saves the most, then the earliest. A stretch is done if the summary will have any of its breaths.
- **A stand-in that cuts leave before a gap stays,** if the sequence has that gap as written too. So After the desk, with Wrists and Knees in 3 minutes, opens with Forward fold and then a gap. A reroute weighs it again, if you haven't begun it.
- **What's spare is shared out** a breath at a time, to the hold that's the smallest fraction of its written breaths, or the earliest on a tie, until none can grow.
- **A stretch that's left out for time** gets no stand-in and doesn't come back, though its pose may still connect or stand in. The page names the stretch that you asked for, after the other changes and in the sequence's order.
- **A reroute** fits what's ahead into what's unspent. A stretch that you stay in, that you've lengthened, or that has a breath counted on either side, keeps its hold and isn't cut. If the rest can't fit, it stays at its shortest, and the notice says how many minutes it runs over, at your current pace.

## Staying longer

- **Each press adds two breaths** to the hold of the stretch that you're in, up to 30. The breath that's under way carries on, with no further chime, and a paused session stays paused. The space bar still pauses after you click it.
- **On a left side, it lengthens both sides.**
- **The button is disabled** during a movement, in a connecting pose, on a right side and at a hold of 30. The sides have to match, so if only your right is tight, press it while you're on the left.
- **With "As written",** other poses keep their holds. With a time set, the allowance stays the same, and what you haven't begun is fitted again. Stand-ins aren't weighed again, as they are in a reroute.
- **A notice** names each new cut and then any overrun. With neither, there's no new notice.
- **Presses share one notice.** While it shows, a press that has something to say replaces it, for 9 seconds afresh. The new one has the cuts that the old one named, then the new cuts, then only the latest overrun.
- **A stretch that you've lengthened counts as begun,** even if no breath of it is finished, or you then say "I never went in" or "I haven’t started". So it keeps its longer hold through any reroute, and isn't cut or swapped, unless its pose is ruled out. A stand-in for it doesn't get the extra breaths.
- **Nothing is saved,** so the next session is planned as before.

## Other rules and limits

- **No physiotherapist has checked the library:** its poses, their joints or the transitions.
- A pose loads a joint if it presses it into the floor, props the body on it, or hangs weight from it while it's bent. So standing on two straight legs counts for the ankles and not the knees, and lying flat or rolling over counts for nothing. "Soft knees" means unlocked, so Forward fold is offered for sore knees. Child’s pose loads the neck. Puppy doesn't, since the arms take the weight and the head stays off the floor.
- A mark covers both sides of the body, since every one-sided pose is done on both. Marks stay until you clear them.
- With Lower back marked, you lie down and sit up by way of your side. The figure simply appears in the new pose, in the preview too. It still takes one breath, and isn't a gap. If another tab's mark comes partway through rolling down or curling up, the movement begins again in the new words.
- A movement takes one breath, and a connecting pose is held for one. A one-sided pose is never used to connect, even if that leaves a gap.
- If a breath of the current stretch is finished and you pick an earlier position, you're asked what happened. With "I came out of it", you're led back, and go on from the breath that you were on. If the stretch is ruled out, then or on the way back, the summary has what you finished, and any stand-in has a whole hold of its own. With "I never went in" or "I haven’t started", those breaths don't count.
- When you pick an earlier position, or "I haven’t started", the movement from there is led from its beginning, and the unfinished part isn't spent. After *Never mind*, or a mark from another tab that doesn't change the movement, it carries on from where it was.
- Once you've come out of a stretch, "I never went in" means that you never went back in, so you lose only the breaths since. You aren't asked when both answers would do the same.
- Once you pick an earlier position, the poses after it are no longer offered as places, until the route passes through them again. A position that comes twice is listed where it came last.
- A pose that's ruled out after its first side loses its second. Any stand-in is done on both sides, and the summary shows the breaths that were counted.
- If no stand-in fits, the pose is left out and the page says so. A reroute's notice names the first two changes, and counts the rest.
- No notice hides part of a question. Opening one clears the notices, and a notice that arrives while it's open waits until it closes, and then has its 9 seconds. Up to three show or wait, and a fourth replaces the oldest. *End it* and *Done* clear them.
- A stand-in is never the next of your own stretches, even with other stand-ins between them. So Tired legs with sore hips leaves out Downward dog, rather than do Lying leg stretch twice.
- If the session would otherwise end in a pose with no listed way to any restful one, such as Downward dog with a sore back and knees, a stand-in may follow it across a gap, since you have to get out of it anyway.
- A reroute replaces or drops a stand-in that would now add a gap or a repeat, and says so. Once you've begun a stand-in, you finish it on both sides unless you rule it out, even across a gap. One that you came out of, or lengthened, counts as begun.
- What you rule out during a session stays out until it ends. A mark that you make in another tab reroutes it at once, from where the figure is.
- In a session with no question open, the space bar does what the main button does, wherever you last clicked. A control that you reached by the Tab key keeps its usual keys. The pace has no use for the space bar, so it pauses there too.
- You can't say that you came out of the first stretch. The only earlier place is "I haven’t started", which restarts its count, so you may do more breaths on that side than the summary shows.
- A stand-in puts no weight on a sore joint, but may stretch it. Tired legs with Hips marked has Figure four and Happy baby.
- Slowing the pace after Begin can take you past your minutes. The time left shows it, but no notice does.
- The voice doesn't say how to hold a stretch that comes after a gap, and a cue that *Pause* cuts off isn't said again.
- If you tick a joint in "What’s sore?" and another tab marks it before you answer, the top bar names it twice.
- With very large text on a narrow phone, such as a 24-pixel font at 360 wide, *Begin* and some joints start off the screen.
- Hiding the page pauses a session. Reloading it ends one without asking, and your place, your breaths and the poses that you declined are gone.
- Removing a pose from your own sequence has no undo.
- Saved choices that can't be read are reset, marks included, with no notice.

## The code

| In site/src | What it has |
|-|-|
| rules/ | The library, the route search, the planner, the fitting and the session, with no vars or views. pairs.stet, gaps.stet, postures.stet, promises.stet and fit_promises.stet define the words that the claims use |
| figure/ | The figure's geometry, which is worked out in three dimensions and then flattened |
| choices.stet, practice.stet, notice.stet | The saved choices, the session's clock, and the notices about a reroute or a press |
| keys.stet | The space bar |
| views/ | The screens, each with its own styles |

It uses Stet's look, icons, tabs, dialog, toasts and sortable list. A plain toast can't be taken back, so each notice is the kind that has a button, with the button hidden. It leaves out MultiSelect, since all eight joints fit on the screen, and tooltips, since nobody can hover from a mat. The time is a plain select, like the sound. It also leaves out the shortcuts widget, which hears no space bar while a select has the focus, as it does after you pick a sound.
