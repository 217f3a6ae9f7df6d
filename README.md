# Flowing Stretch

A guided evening stretch that finds a way around whatever is sore today. It runs in the browser, with no server. It's written in Stet, whose pages are experimental, and it has only been tried in Chromium.

1. **Pick a sequence,** or build your own from the 42 poses under *Poses*.
2. **Mark what to keep weight off.** The page swaps the poses that load it, finds the connecting poses and shows the route.
3. **Begin.** A stick figure leads you through it, counted in breaths, with chimes or a voice.
4. **Change your mind** with *Not this pose*, *Something's sore*, or the × on a later pose. Confirm which pose you're in, and the page finds another way from there.

To run it, use `stet run --watch`, and open the address that it prints. To check it, use `stet prove --thorough` and `stet test --thorough --scripts`, which needs Chromium.

## Open questions

- **What counts as weight on a joint?** Here a pose loads a joint if it presses it into the floor, props the body on it, or hangs weight from it while it's bent. So standing on two straight legs counts for the ankles and not the knees, and lying flat or rolling over counts for nothing. No physiotherapist has checked the poses, their joints or the transitions.
- **What if you rule a pose out after its first side?** The second side is dropped, since it would load the joint or be the pose that you declined. Any stand-in is done on both sides. The summary shows what was really held.
- **When does "today" end?** Marks stay until you clear them, since forgetting one is worse than keeping it.

## The rules, and what's proved

The rules are claims on the `Session` type and its methods, in site/src/rules/session.stet. They hold for any sequence and any sore joints, and after any number of reroutes. They take the library's lists of joints and transitions as given.

- **No weight on a sore joint.** Neither the current pose nor any later one loads a marked joint, or has been declined. A pose that the session gives the figure to move out of doesn't load one either.
- **No made-up transitions.** Each movement that's still to come is a listed transition, or else the session reports a gap when it gets there. It leaves a gap only if no chain of allowed, symmetrical poses joins the two.
- **Even sides.** Over the whole session, each pose that isn't ruled out is planned for as many breaths on the left as on the right.
- **A reroute starts where you say that you are.** It leaves the steps up to there alone, and keeps each chosen stretch that's still allowed, in order and with its breaths.

These are only tested:

- That the page draws what the session holds, says so at each gap and waits there, and that the library hides the poses that load a marked joint.
- That the count, the totals and the times are right, and that each single left side is followed by an equal right.
- That a sensible stand-in is found, and a short route. Each built-in sequence is tried with all 256 sets of sore joints.
- That no drawing of a pose or a transition plainly rests on a wrist, elbow, knee or ankle that the library doesn't list for it. The other four joints have no such check.
- Editing your own sequence, saving your choices, and which sounds are asked for.

Nothing checks how the chimes and the voice sound, or that the screen stays lit during a session.

## Other things that you might notice

- A mark covers both sides of the body, since every one-sided pose is done on both.
- A movement takes one breath, and a connecting pose is held for one. A one-sided pose is never used to connect.
- A stand-in has the same aim and breaths as the pose that it replaces. If there's none, or it would add a gap or repeat the stretch beside it, the pose is left out and the page says so.
- What you rule out during a session stays out until it ends.
- Hiding the page pauses a session, and reloading it ends one.

## The code

| In site/src | What it has |
|-|-|
| rules/ | The library, the route search, the planner and the session, with no vars or views |
| figure/ | The figure's geometry, which is worked out in three dimensions and then flattened |
| choices.stet, practice.stet | The saved choices, and the session's clock |
| views/ | The screens, each with its own styles |

It uses Stet's look, icons, tabs, dialog, toasts and sortable list. It leaves out MultiSelect, since all eight joints fit on the screen, and tooltips, since nobody can hover from a mat. It also leaves out the shortcuts widget: the main button has the focus, so the space bar already pauses.
