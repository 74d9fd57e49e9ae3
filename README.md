# The Hand Goes Back

A game in a web page, drawn in SVG. You're a robot's hand that has fallen off. Crawl across seven stretches of factory, deliver the three missing bolts, and get back on the wrist. The finish charts the rhythm that you invented for each stretch, and the robot will drum it back to you. You can also practice any one stretch, against the ghost of your best attempt.

It's written in Stet, whose pages are experimental. It has been tried only in Chromium.

    stet run --watch    # serves it at http://127.0.0.1:8080
    stet test
    stet prove

## How to play

Rest your left hand on **A S D F** and **Space**, or hold the keys on the screen. Each curls one finger for as long as it's held.

- The fingers drag you forward and hook over edges. The thumb pushes you back.
- To pick a bolt up, stop with it under your knuckles, and hold Space and enough fingers: one for the small bolt, two for the medium and three for the large. Walk on what's left. If that's fewer than two legs and the bolt has a finger to spare, the advice says to free it. Let go over a chute, which sends it to the wrist. A bolt keeps the hand's speed as it falls, so the advice says to let go only while it would come down in the chute, and at the far end it says to stop first.
- If a bolt that's held or within reach is beyond the chute of the stretch where it was found, the advice says so and offers "Go back for it". A later chute still takes it. While the bolt at hand is over any chute, the advice is about that.
- **Backspace** retries a stretch, **P** pauses and **M** turns the sound off or on, once for each press however long it's held. They work in the pause menu too: P closes it, M leaves it open, and Backspace closes it if there's a trip under way to retry. A retry or a mishap sets the hand down at the stretch's start, or where it is if it hasn't got that far, but in the Stamping Line it uses the rest mats. It keeps the clock running, and puts undelivered bolts back where they were found.
- Leaving the window, the tab or the page pauses a game that's under way. A pause lets go of the keys, and so does pressing Command. If a bolt is in hand, the whole game then stands still, and the advice names the keys that were pinching and says nothing else. It goes on as soon as all of those are down, by key or by touch. A retry or starting over ends the wait too, and another pause keeps it. There's no wait during a mishap.
- A touch that the device interrupts, as for a call, lets go of its finger. If it was pinching a held bolt, the game waits for the pinch in the same way, with no menu, and other keys stay down.
- A touch that comes down on a finger key works that finger and never a button. A tap works any other button once, whatever keys are held, and moves no finger. A touch that slides off its button, swipes along it or scrolls works nothing.
- On a phone or a tablet, or in a small window, the keys stay where they were when the results appear, and the results scroll above them.
- The title, its "Practice" button and the advice keep clear of each other on screens as small as 568 by 300, or 320 by 520 upright. In a short picture, the button is beside the heading.
- The finish counts each pull once, in the stretch where it began. One that's held across a boundary is drawn in both charts.

Carrying the large bolt takes five keys at once. If your keyboard can't report that many, hold one on the screen, or relay the bolt: pinch it, which draws it forward to the knuckles, then drop it, crawl on a little and pinch it again. That's fair play, and it's the way to finish on four keys.

## Rest mats

On a trip, three mats show where it's safe to wait in the Stamping Line. Measured from its left edge, their middles are at 130, 680 and 1180, and each reaches 50 to either side. The presses are at 480, 980 and 1480. A mat is only paint, and no press touches a hand that's set down on one and left to rest.

- A mishap or a retry there sets the hand down at rest, with its palm over the middle of the nearest mat, or the earlier of two that are equally near.
- It never moves the hand forward, though. If the nearest mat's middle is ahead, a palm that's already over that mat is laid flat where it is, and so is one that's short of the first. Any other goes back to the mat behind it.
- No other stretch has mats, and practice has none.

## Practice

"Practice", on the title, in the pause menu and at the finish, lists the seven stretches with your best time, gait and chart for each. The game stands still while the list is open, and of the three shortcuts only M works there.

- An attempt begins at rest at the stretch's start, with only that stretch's bolt. The clock, the belt and the presses wait for a finger key, and one that's still held from before counts.
- It ends when the palm reaches the line at the far end, which in the Last Yard is the dock. It gets a time only if its bolt has been delivered by then. Wherever the hand wanders, it's all one stretch with one chart.
- "Try again", Backspace, "Retry stretch", "Go back for it", "Start over" and the end of a mishap each begin a fresh attempt, and the old one counts for nothing. Pausing works as on a trip.
- The finger keys never work the result's buttons, and the keys on the screen stay where they were. Use Tab and Enter, a click or a tap.
- A best is replaced only by a finished attempt of fewer ticks, of which there are 240 in a second, so a new best may show the same time as the old. Each is saved by itself, and one that has been garbled counts as none.
- A faint, silent ghost performs the best beside you, with its own bolt. It moves only while your clock does, so it goes on through your mishap, and stops short if you finish first. An arrow points to it while it's out of view.
- "Leave practice" returns to the title, the finish or the paused trip, as it was. Practice never changes a trip or the best trip time, and a trip sets no stretch's best.

## Limits

- A reload, "Start over" and "Fall off again" discard the trip and its charts without asking. So does coming Back from another page, if the browser reloads this one instead of restoring it. Only your best trip time, your practice bests and the sound setting are kept in the browser.
- A best is saved as its keys, and the ghost plays them again. So if a later version changes the physics or the floor, it should retire the old bests, whose ghosts would go astray.
- "Let go" shows only while it's true, with no allowance for reacting. It can come and go at either end of a chute as the hand surges.
- Going back leaves a hand that's against the back wall as it is, since laying it flat would gain ground. One that overturned there would need "Start over", but no keys have been found that tilt it even half that far.
- A held bolt and its fingers pass through the floor and walls, and come out when it's let go. A press harms the hand only as it falls. A fingertip on oil grips for the few ticks that it takes to slide.
- The keys are read once in each frame, so a tap on a finger key that begins and ends between two frames may be lost.
- On a small phone, the advice can hide the word "REST" on a mat.
- If the browser can't save, its notice about that can cover some of the keys until it's dismissed.
- The finger keys go by their places, and are always called A, S, D and F, so on AZERTY "A" is the key marked Q. P and M go by their letters.

## The rules, and how they're checked

The proofs are about the rules, and not the page. Those about the hand and the bolts cover `Game.advance`, `Game.go_back_to` and `Game.wait_for_pinch`, which are the only ways to change a game that has begun. Three things that many of the rules share are only tested:

- That the page passes on each key and button, runs 240 ticks a second, and draws the outcome.
- The factory's layout: which stretch the hand is in, where each one starts, and where the bolts, the chutes, the presses and the dock are.
- The advice's words. The proofs say only which piece of advice is chosen.

| Rule | Proved | Only tested |
|-|-|-|
| Each key always controls the same finger. | A key going down or up changes whether its own finger is held, and no other. A touch holds just the finger that it came down on, and its start and its end leave what the keys and the other touches hold. A walking finger curls when its key is down and uncurls when it's up, and no other key has a say in that tick's step. | That the page passes on keys and touches, including five touches at once and ones that slide or are interrupted, and draws the right finger. Which fingers a pinch calls away from walking, and how they move then. The wave at the end. |
| A touch on a finger key never works a button, and a tap on a button works it once and moves no finger. | Nothing. | Taps and slides while the other hand holds, lands, lifts or drums. A menu or the results appearing under a touch. That the results leave the keys in place, on 20 sizes of screen. |
| The hand moves itself only by pushing or pulling on something. | In every tick of crawling, all that acts on the palm is gravity, the ground that it lies on, and one push at most from each free fingertip that's touching the floor. The ground's part depends on no key. If nothing is touching, the palm just falls. | How hard a fingertip pushes or twists the palm, and which way. That it stays within the hand's reach. That the ground only holds the palm up and drags on it. Measuring what touches what, and finding all of the ground that's near the hand. |
| A finger that holds is no leg. | The fingers that pinch a bolt give the palm no push, whether it's on the floor or in the air. | That fewer legs are slower. |
| On a trip, going back never gains ground. | A retry, a mishap or a lift back to a bolt never moves the palm forward. The hand is set down at rest at the stretch's start, or in the Stamping Line on a mat. If that would be a move forward, it's laid flat where it is, or left alone if it's against the back wall. Undelivered bolts go back where they were found. Nothing else moves a hand that isn't crawling. | That the floor is level there. How long a mishap lasts. The robot's lift at the end, which only moves the picture. |
| On a trip, a hand in the Stamping Line goes back to the nearest mat, unless that's ahead. | The three mats' middles are at 130, 680 and 1180. A retry or a mishap uses the nearest one, or the earlier of two, whenever its middle isn't ahead of the palm. Otherwise it does as "Rest mats" says, above. | That the mats are drawn there, behind the hand and the bolts, and only on a trip. That the clock and the chart go on. That a best from before the mats keeps its time and its ghost. |
| A hand that's set down on a mat, and left to rest, is never flattened. | A hand that's set down in the Stamping Line has its palm at least 240 short of each press's middle, or 140 past it. | That an open hand is then clear of the presses, and stays so. It's left for a minute at each mat's middle and near end, and tried against every press in every tick. |
| A bolt stays held only while it's pinched from opposing sides. | A held bolt has a fingertip touching each side of it, and after each tick of crawling both of those fingers' keys are down. From the tick after it's let go, the hand has no effect on where it goes, until it's pinched again or put back. | That a pinch does pick a bolt up, how far it reaches, and how many fingers each one takes. That a held bolt stays by the hand, and how a loose one falls or comes out of a wall. |
| A pause never costs a bolt or any time. | Once it's told of a pause, the game waits if the hand is crawling with a bolt, and not otherwise. Unless the player goes back, nothing then changes until every key that was pinching is down, and in that very tick it crawls on. The advice asks for just those keys, and only during that wait. | That each way of pausing, or of leaving the page, stops the clock and tells the game. That the bolt is still held when it goes on. That the camera and the drawings stand still. |
| An interrupted touch never costs a bolt. | If the hand is crawling with a bolt, and the touch was on a pinching finger, the game waits as for a pause, with the hand and the bolts unmoved. Any other interruption leaves the game as it was, and lets go of no pinching key. Either way it lifts just that touch. A practice attempt that's over doesn't wait. | That the page tells an interruption from an ordinary lift. |
| Every press flattens a hand that it falls on. | In each tick of crawling, unless the wrist takes it, the hand is flattened just when a press strikes it. | When a press falls, and what counts as striking. That each of the three does flatten a hand that rests under it. |
| A hand is overturned just when it tilts more than 1.8 radians, either way. | That holds after each tick of crawling, unless the hand is flattened or the wrist takes it in the same tick. | Nothing more. |
| The wrist accepts the hand once every bolt is delivered. | It takes the hand just when that has crawled to the dock with all three delivered, and never with one missing. A trip always has the small, the medium and the large bolt. Each is delivered just when it's in a chute and isn't held, and stays delivered. | That the factory can be crossed, including on four keys and after random fumbling. What counts as in a chute. |
| "Let go, and the chute will send it to the wrist" is true whenever it shows. | Nothing. | Letting go at every tick that it shows, with each of the bolts, in six gaits at three tempos, and at sampled ticks of generated gaits. On the page, letting go in its last frame. |
| A missed chute is no dead end. | Call a bolt *at hand* if it's held or within reach. While the hand is crawling, the advice reports a bolt at hand that's beyond its own stretch's chute, unless some bolt at hand is over a chute. It says of no other bolt that it's past its chute. | That "Go back for it" is offered then, and leads to that bolt's stretch. What counts as within reach, and as over a chute. |
| The advice doesn't send a bolt away from a chute. | It never says that a bolt is past its chute while that's over any chute. It never says to keep carrying a bolt that's over a chute's far half. | That it says to let go or to stop instead, and that a hand that has stopped there does deliver the bolt. |
| The advice never says to hop with a bolt while a finger on it is spare. | It says to carry a bolt on fewer than two legs only if no more fingers are pinching than the thumb and those that the bolt needs. It asks for more legs only if more are, and fewer than two legs are left. | That it does ask then, in every grip of every bolt. That two legs get the medium bolt to its chute. |
| Practice obeys a trip's rules. | An attempt begins with the hand at rest at its stretch's start, and never has any bolt but that stretch's own. It stands still before the first key, and once the palm is at the line. The end of a mishap begins a fresh attempt, as going back and starting over do. Every other tick runs the trip's own code. The presses and the belt keep the same timing in every attempt. An attempt has one chart, and the wrist never takes the hand. | That the page's buttons and keys lead there, and that a pause waits for the pinch. What the top bar, the advice and the result say. That no finger key works the result's buttons. |
| The ghost does just what the best attempt did, and has no effect on the player's. | Playing an attempt's charted keys again puts the hand and the bolt just where they were in every tick, up to any mishap, however it was paused. A ghost plays its best's keys in that way, as far as the clock that it's given, or until they end. | That a best reads back as it was saved. That the page gives the ghost the right best and the player's clock, and draws it behind the hand. The arrow. That it has no effect: no rule of the attempt is given the ghost, and the same keys take the same time with one or without. |
| A best is replaced only by a finished attempt of fewer ticks. | An attempt becomes the best just when it's at the line, its bolt is delivered, and there's no best of as few ticks. Otherwise the best stays as it was. | That it's saved under its own stretch, and that trips set none. That a garbled one counts as none, which a checksum finds, and costs no other record. |
| Practice never changes a trip or the best trip time. | Choosing a stretch, playing, pausing, going back, starting over and leaving all keep the trip's game exactly as it was. | That the title, the finish, the camera and the pause menu come back as they were. That the best trip time is saved only when the wrist takes the hand. |

The proofs cover calls that return. Three things that they rely on are checked at run time: that a stretch's start is on the floor, that no bolt is held as the hand is set down, and that a finger is never more than shut or open.

It's also proved that the best trip time is replaced only by a quicker one. The charts, their counts of pulls, the names of the gaits, the rest of the advice, the clock, the presses' timing and the title's layout are only tested, and one page test plays the whole game by doing what the advice says. No test listens to the sound, and the touches are Chromium's simulated ones.

## The code

- site/src/rules has the physics and the rules, with no vars or views. The palm is a rigid body, and each finger is a weightless spring with a tip that grips or slips. Begin with digit.stet, hand.stet, crawler.stet and game.stet. The rest mats are in mat.stet. Practice is in attempt.stet, session.stet, best.stet and ghost.stet.
- site/src/play.stet has the state and the loop, which runs 240 ticks a second at any frame rate of 10 or more. site/src/bests.stet keeps the bests in the browser, and site/src/taps.stet makes the clicks that a browser won't while several fingers are down.
- site/src/views has the drawings and the rest of the page.

It uses Stet's look, icons, dialog and shortcuts. The five finger keys don't go through widgets/shortcuts, which hears presses and not holds. The results and the list of stretches are charts with captions, so they aren't an extra/data_table, and the advice stays until it changes, so it isn't a toast. An attempt's result isn't a dialog, which would take Space and the taps of a player who's still drumming.
