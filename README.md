# The Hand Goes Back

This is a game about inventing a way to walk. You're a robot's hand that has fallen off, and you have one key for each finger. On a *trip* you crawl across seven stretches of factory, deliver three missing bolts, and get back on the wrist. Every finger that holds a bolt is one fewer to walk on, so you keep needing new rhythms. The finish charts the one that you found for each stretch, and the robot will drum it back to you. You can also *practice* any one stretch, against the ghost of your best attempt.

It's a web page, drawn in SVG and written in Stet.

## How to start and play

Run this in the project's folder, and open http://127.0.0.1:8080.

    stet run --watch

Rest your left hand on **A S D F** and **Space**, or use the keys on the screen. Each key curls one finger for as long as it's held. The fingers drag you forward and hook over edges, and the thumb pushes you back. A line of advice under the picture says what to do next.

To pick a bolt up, stop with it under your knuckles, and hold Space and enough fingers: one for the small bolt, two for the medium and three for the large. Walk on the rest, and let go over any chute, which sends the bolt to the wrist.

**Backspace** retries a stretch, **P** pauses, and **M** turns the sound off or on.

### An example: the first bolt

Hold each beat for about a third of a second.

1. Hold **A** and **S** together, change to **D** and **F**, and keep changing. In about seven seconds you've crossed the Workbench, and the top bar says "2 of 7 The Parts Bay".
2. Keep going until the advice says "Pinch it! Hold down Space and one finger."
3. Hold just **Space** and **F**. The top bar says "Small bolt in hand".
4. Keep those two down, and hold **A** and then **S** in turn, until the advice says "Let go, and the chute will send it to the wrist."
5. Let go of every key. The advice says "The small bolt is delivered. Crawl on!"

## What is proved, and what is only tested

A proof holds for every way of playing, and a test only for the ways that it tries. `stet prove` checks the proofs, and `stet test` runs the tests, which need Chromium and take about a quarter of an hour.

The proofs are about the rules, and not the page. So it's only tested that the page passes on each key, touch and button, runs the rules 240 *ticks* a second, and draws and saves the outcome. The factory's layout and the advice's words are only tested too. The proofs cover calls that return, and rely on three things that are checked at run time: a stretch's start is on the floor, no bolt is held as the hand is set down, and a finger is never more than shut or open.

Each rule below is proved, apart from what it says is only tested.

### The hand and the bolts

**Each key always controls the same finger.** A key or a touch holds and releases its own finger and no other, and in each tick a walking finger obeys only its own key. Which fingers a pinch calls away from walking, how those move, and the wave at the end are only tested.

**The hand moves itself only by pushing or pulling on something.** All that acts on a crawling palm is gravity, the ground that it lies on, and at most one push from each free fingertip that's touching the floor. The ground's part depends on no key, a pinching finger gives no push, and a hand that's touching nothing just falls. The strength, direction and reach of each push, the ground's support and drag, and finding what touches what are only tested. So is the fact that fewer legs are slower.

**A bolt stays held only while it's pinched from opposing sides.** A held bolt has a fingertip on each side, and after each tick of crawling both of their keys are down. From the tick after it's let go, the hand has no effect on it until it's pinched again or put back. It's only tested that enough fingers within reach do pick it up, that it then stays by the hand, and how it falls.

**The wrist takes the hand just when that has crawled to the dock with all three bolts delivered.** A trip always has the small, the medium and the large bolt. Each is delivered just when it's in a chute and isn't held, and it stays delivered. What counts as in a chute is only tested, and so is the fact that the factory can be crossed, even after random fumbling.

**A crawling hand has a mishap just when a press strikes it, or when it tilts more than 1.8 radians either way.** The press flattens it, and the tilt overturns it. In one tick, the wrist comes before a press, and a press before a tilt. When a press falls, what counts as striking, and how long a mishap lasts are only tested.

### Going back on a trip

**Going back never gains ground.** A retry, the end of a mishap and "Go back for it" each set the hand down at rest at a stretch's start, and put undelivered bolts back where they were found. A hand that hasn't got that far is laid flat where it is, or left alone if it's against the back wall. Nothing else moves a hand that isn't crawling. It's only tested that the floor is level there, that the clock and the chart go on, and that the robot's lift at the end moves only the picture.

**In the Stamping Line, the hand goes back to a rest mat instead.** The mats' middles are 130, 680 and 1180 from the stretch's left edge, and each reaches 50 to either side. The palm goes to the middle of the nearest mat, or the earlier of two, unless that's ahead. Then a palm that's already over that mat, or short of the first, is laid flat where it is, and any other goes to the mat behind it. It always ends at least 240 short of each press's middle, or 140 past it. It's only tested that a hand that rests there is then safe from the presses, which are at 480, 980 and 1480. A mat is only paint, and no other stretch has any.

### Stopping

**Stopping never costs a bolt or any time.** A game that's told that its keys have been taken from the player waits, if the hand is crawling with a bolt. Nothing changes during that wait, and the advice names those keys and says nothing else. It crawls on in the very tick when they're all down again, unless the player goes back or starts over first. Another pause keeps the wait, and there's none with an empty hand or during a mishap. When the device interrupts a touch, as for a call, just that touch is lifted, and the game waits just if it was pinching.

The rest is only tested. Leaving the window, the tab or the page pauses a trip or an attempt that's under way, as P does. A pause opens the menu, stops the clock and the picture, and takes all of the keys. Pressing Command takes them too, but it opens no menu, and neither does an interrupted touch. The bolt is still in hand when the game goes on, and an attempt that has ended doesn't wait.

### The advice

**A missed chute is no dead end.** A bolt is *at hand* if it's held or within reach. While the hand is crawling, the advice reports a bolt at hand that's beyond its own stretch's chute, unless some bolt at hand is over a chute. It says that of no other bolt, and never of one that's over a chute. It's only tested that "Go back for it" is then offered and leads to that bolt's stretch, and what counts as within reach or over a chute.

**The advice never sends a bolt away from a chute.** It never says to keep carrying one that's over a chute's far half. The rest is only tested: while the bolt at hand is over a chute, the advice is about that. A bolt keeps the hand's speed as it falls, so it says to let go only while the bolt would come down in the chute, and at the far end it says to stop first.

**The advice never says to hop while a finger on the bolt is spare.** It asks for more legs only if fewer than two are left and the bolt can spare a finger. It's only tested that it always does ask then.

### Practice

**Practice obeys a trip's rules.** An attempt begins at rest at its stretch's start, with only that stretch's bolt. It stands still until a finger key is down, so the belt and the presses keep the same timing in every attempt. It ends when the palm reaches the line at the far end, which in the Last Yard is the dock, and the wrist never takes the hand. It has one chart, wherever the hand wanders. Going back, starting over and the end of a mishap each begin a fresh attempt, so practice has no mats. Every other tick runs the trip's own code.

**Practice never changes the trip.** It's only tested that "Leave practice" brings back the title, the finish or the paused trip as it looked, that practice sets no best trip, and that a trip sets no stretch's best.

**A best is replaced only by a quicker one.** That holds for the best trip, and for each stretch's best attempt. An attempt becomes the best just when it's at the line with its bolt delivered, in fewer ticks than any best, so a new best may show the same time as the old. It's only tested that each best is saved by itself and reads back, and that a garbled one counts as none.

**The ghost does just what the best attempt did.** Playing that attempt's keys again puts the hand and its bolt just where they were in every tick, however it was paused. The rest is only tested. The ghost is faint and silent, has no effect on the player, and has an arrow pointing to it while it's out of view. It moves only while your clock does, so it goes on through your mishap, and stops short if you finish first.

## The rules that are only tested

- Backspace, P and M each work once for a press, however long it's held. In the pause menu, P closes it, M leaves it open, and Backspace closes it if there's something to retry.
- "Practice" is on the title, in the pause menu and at the finish. It lists the seven stretches with your best time, gait and chart for each. The game stands still while that list is open, and M is the only shortcut there.
- "Try again" begins a fresh attempt, and a finger key that's still held from before starts its clock. An attempt that reaches the line without delivering its bolt gets no time.
- The finger keys never work the buttons of an attempt's result, so use Tab and Enter, a click or a tap.
- A touch that comes down on a finger key works that finger and never a button. A tap works any other button once, whatever keys are held, and moves no finger. A touch that slides off its button, swipes along it or scrolls works nothing.
- The keys on the screen stay where they were when an attempt's result appears. On a phone or a tablet, or in a small window, they also stay at the finish, and the results scroll above them.
- The title, its "Practice" button and the advice keep clear of each other on screens as small as 568 by 300, or 320 by 520 upright. In a short picture, the button is beside the heading.
- The finish names the gait of each stretch, and counts each pull once, in the stretch where it began. A pull that's held across a boundary is drawn in both charts.
- A trip can be finished on four keys, by relaying the large bolt: pinch it, which draws it forward to the knuckles, then drop it, crawl on a little and pinch it again. That's fair play.

## Limits

- Stet's pages are experimental, and this one has been tried only in Chromium, with simulated touches. No test listens to the sound.
- Carrying the large bolt takes five keys at once. If your keyboard can't report that many, hold one on the screen, or relay the bolt.
- The finger keys go by their places, and are always called A, S, D and F, so on AZERTY "A" is the key marked Q. P and M go by their letters.
- The keys are read once in each frame, so a tap on a finger key that begins and ends between two frames may be lost. Below 10 frames a second, the game slows down.
- A reload, "Start over" and "Fall off again" discard the trip and its charts without asking. So does coming Back from another page, if the browser reloads this one instead of restoring it. Only your bests and the sound setting are kept in the browser.
- If the browser can't save, its notice about that can cover some of the keys until it's dismissed.
- On a small phone, the advice can hide the word "REST" on a mat.
- "Let go" allows no time for reacting, and can come and go at either end of a chute as the hand surges.
- A hand that overturned against the back wall would be left there, and would need "Start over". No keys have been found that tilt it even half that far.
- A held bolt and its fingers pass through the floor and walls, and come out when it's let go. A press harms the hand only as it falls. A fingertip on oil grips for the few ticks that it takes to slide.
- A best attempt is saved as its keys. So a version that changes the physics or the floor should retire the old bests, whose ghosts would go astray.

## The code

**site/src/rules** has the physics and the rules, with no vars or views. The palm is a rigid body, and each finger is a weightless spring with a tip that grips or slips.

- Begin with digit.stet, hand.stet and crawler.stet, which adds the bolts. factory.stet lays out the floor.
- game.stet has a game's phases. A game that has begun changes only by `Game.advance`, `Game.go_back_to` and `Game.wait_for_pinch`, so most of the claims are there. It leaves placing the hand to setting_out.stet and going_back.stet, and counting pulls to chart.stet. Each tick reports what happened as the `Events` of events.stet.
- attempt.stet is one try at a stretch, and session.stet keeps that apart from the trip. The bests are in best_trip.stet and best_attempt.stet, and ghost.stet performs one.

**site/src** has the page's state, and app.stet puts the page together from the drawings in **site/src/views**.

- play.stet has the session and the keys that are held. scene.stet has what's shown around the game: the camera, the finale, a replay and the pause.
- keyboard.stet, menus.stet and practice.stet carry out what the player asks for. taps.stet makes the clicks that a browser won't while several fingers are down.
- frames.stet is the loop. It passes each tick on to the scene, to ghost.stet, and to cues.stet, which chooses among the sounds of sound.stet.
- bests.stet keeps the bests in the browser.

**The styles** are in site/style.css and beside each view, except that all those that depend on the screen are in site/screens.css.

**The tests** are filed by subject, such as pause.tests, advice.tests and going_back.tests. Those in site/src/rules call the rules, with the helpers in player.tests and game.tests. Those in site/src play the page, with the helpers in driver.tests. screens.tests has the small screens, and app.tests plays the example above.

The page uses Stet's look, icons, dialog and shortcuts. The five finger keys don't go through widgets/shortcuts, which hears presses and not holds. The results and the list of stretches are charts with captions, so they aren't an extra/data_table, and the advice stays until it changes, so it isn't a toast. An attempt's result isn't a dialog, which would take Space and the taps of a player who's still drumming.
