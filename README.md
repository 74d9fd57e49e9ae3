# The Hand Goes Back

A game in a web page, drawn in SVG. You're a robot's hand that has fallen off. Crawl across seven stretches of factory, deliver the three missing bolts, and get back on the wrist. The finish charts the rhythm that you invented for each stretch, and the robot will drum it back to you.

It's written in Stet, whose pages are experimental. It has been tried only in Chromium.

    stet run --watch    # serves it at http://127.0.0.1:8080
    stet test
    stet prove

## How to play

Rest your left hand on **A S D F** and **Space**, or hold the keys on the screen. Each curls one finger for as long as it's held.

- The fingers drag you forward and hook over edges. The thumb pushes you back.
- To pick a bolt up, stop with it under your knuckles, and hold Space and enough fingers: one for the small bolt, two for the medium and three for the large. Walk on what's left, and let go over a chute, which sends it to the wrist.
- **Backspace** retries a stretch, **P** pauses and **M** turns the sound off or on. A retry or a mishap keeps the clock running, and puts undelivered bolts back where they were found. A pause lets go of the keys, so a bolt drops.

The large bolt takes five keys at once. If your keyboard can't report that many, hold one on the screen. Your best time and the sound setting are kept in the browser.

## The rules, and how they're checked

| Rule | Proved | Only tested |
|-|-|-|
| Each key always controls the same finger. | A key going down or up changes whether its own finger is held, and no other. | That the page passes the keys on, and that it's that finger which curls and is drawn. |
| The hand moves itself only by pushing or pulling on something. | In a tick when neither the palm nor a free fingertip touches the ground, the palm just falls, whatever keys are held. | That fingers do move it when they touch, and which way. Finding the ground that's near the hand. |
| A finger that holds is no leg. | That same claim leaves out the fingers on a bolt, so they can't move a hand that has no other hold. | That a hand with every finger on a bolt can't walk, and that fewer legs are slower. |
| A bolt stays held only while it's pinched from opposing sides. | A held bolt has a fingertip touching each side of it, and after each tick of crawling both of those fingers' keys are down. | That a pinch does pick a bolt up, and how many fingers each one takes. |
| The wrist accepts the hand once every bolt is delivered. | It takes a crawling hand just when that's at the dock with all three delivered, and never with one missing. A bolt is delivered only by being let go in a chute, and stays delivered. | That the factory can be crossed, including after random fumbling, and where the chutes and the dock are. |

A retry or a mishap sets the hand down at the start of a stretch. That's the one way that it moves without crawling, until the robot lifts it.

The charts, the names of the gaits, the advice, the clock and the presses are tested, and one page test plays the whole game by doing what the advice says. No test listens to the sound.

## The code

- site/src/rules has the physics and the rules, with no vars or views. The palm is a rigid body, and each finger is a weightless spring with a tip that grips or slips. Begin with digit.stet, hand.stet, crawler.stet and game.stet.
- site/src/play.stet has the state and the loop, which runs 240 ticks a second at any frame rate of 10 or more.
- site/src/views has the drawings and the rest of the page.

It uses Stet's look, icons, dialog and shortcuts. The five finger keys don't go through widgets/shortcuts, which hears presses and not holds. The results are charts with captions, so they aren't an extra/data_table, and the advice stays until it changes, so it isn't a toast.
