# Reviews

## 2027-01-09, of ee0c901

Tried in Chromium, in real time: whole trips by keyboard, carrying a bolt by touch, seven flattenings in the Stamping Line, practice from a pause with a bolt in hand and from the finish, the focus after the menus and results, garbled records, full storage, reloads, 150 random steps, and screens from 320 to 1280 wide. Tried on the rules: a hand left at every 10 of the Stamping Line, about 80 minutes of random keys with retries, 18 random carries with pauses (letting go at each tick that the advice said to), and a search for a way to overturn at the back wall, which reached 0.83 radians of the 1.8 needed. No proved rule failed.

### Bug: on a touch screen, the buttons do nothing while a finger key is held

So a phone's player can't pause with a bolt in hand.

- **Input.** On a 390 by 800 touch screen, crawl to the small bolt, and pinch it with two touches, on Space and F. Keep them down, and tap Pause with a third.
- **Right answer.** The game pauses and keeps the bolt, and then asks "Hold Space and F to carry on.", as it does for the P key. README.md says that a pause never costs a bolt or any time, and that the keys can be held on the screen. A phone has no P key.
- **What it did.** Nothing: no menu opened, and the clock ran on from 0:09.6 to 0:10.2. Pause worked only once both touches were lifted, which dropped the bolt ("Small bolt missing").
- **Other buttons.** With the pinch held, taps on "Retry stretch", "Turn sound off" and "Go back for it" did nothing either, though the advice offers that last one while the bolt is in hand. Nor did a result's "Try again", with one touch on A.

The touches were Chromium's simulated ones, and no real phone was tried. In `stet eval site/src/app.stet`, this counts no dialog with the thumb down, and one without:

    tab = open_blank_tab(); tab.add_touch_screen(); tab.resize(390, 800); tab.visit("/"); tab.set_frame_rate(10); if each(true, false) { tab.finger_down("Thumb", 10.0, 10.0, finger: 1) }; tab.finger_down("Pause", 10.0, 10.0, finger: 2); tab.finger_up(finger: 2); wait(500ms); tab.count(css("dialog"))

### For the owner to decide

- **The hand often doesn't go to the nearest mat,** which the ticket asks for. This is README.md's open question, and it isn't rare. A resting hand is flattened from 250 to 610 and from 750 to 1110, and in about half of each range the nearest mat is ahead and isn't used. On the page, hands flattened at 434, 975 and 1095 went to 130, 680 and 680. A hand at 629 is safely past the first press and 51 from the second mat, yet a retry sends it to 130, to cross that press again.
- **On a small phone, the advice hides the word "REST"** on the mat under the hand: wholly at 320 by 568 and 568 by 320, and partly at 740 by 360. Some green still shows, but the advice never mentions the mats.
- **"Start over" discards a trip without asking,** as README.md says. It's next to "Carry on" in the pause menu.
- **P doesn't pause on a Russian layout,** since it goes by its letter, as README.md says. The finger keys go by their places, so the game is otherwise playable there.

## 2027-01-09, a second look, at 4340f50

This looked where the review above didn't, and the code is the same. Tried on the built site in Chromium, in real time: a whole trip by touch and the wave after it, the title and the finish at 26 sizes, a double tap on "Leave practice", Escape through both menus, Caps Lock, another tab, leaving the page and coming back, blocked storage, and the ghost of a best from before the mats. A trip of 20 minutes, mostly of random keys on a quickened clock, kept 60 frames a second through its finish and replay. Tried on the rules: carrying each bolt in every grip that leaves a leg, at 15 tempos. The touches were Chromium's simulated ones, and no real phone was tried.

### Bug: on a phone, waving at the finish can discard the trip's charts unseen

- **Input.** On a 390 by 664 touch screen, finish a trip. The advice says "You're back on. Give us a wave!", so go on tapping A, S, D and F on the screen, in turn.
- **Right answer.** The fingers wave, and the seven charts appear and stay. SPEC.md says that the finish shows them, and that each key always controls the same finger.
- **What it did.** Three seconds after the wrist took the hand, the keys jumped up the screen, and "Fall off again" appeared where A and S had been. A tap meant for A worked it, and the game was back at the title, at 0:00.0. The charts showed for a moment at most, and can't be got back. The best time was kept.
- **A touch that began on the key does it too.** At 375 by 667 and 360 by 640, one touch came down on A and curled the little finger. It lifted about half a second later, just after the results appeared, and that discarded the trip.
- **Other sizes.** The button also lands on the middles of A and S at 360 by 660, 375 by 629 and 393 by 659. It doesn't at 375 by 553, 390 by 800 or 412 by 718, or on a phone that's on its side, though the keys move there too.

In `stet eval --for 8m site/src/app.stet`, this takes about two minutes, and says that the button overlaps the place where A was:

    tab = open_blank_tab(); tab.add_touch_screen(); tab.resize(390, 664); tab.visit("/"); tab.press("m"); tab.set_frame_rate(10); driver.follow_advice(tab, () => driver.advice_of(tab).contains("wave")); driver.hold(tab, "-", 0ms); key = tab.bounding_box("Little"); wait(4s); button = tab.bounding_box("Fall off again"); (key, button, key.overlaps(button))

### Small bug: on a small phone on its side, the advice covers the title's "Practice"

- **Input.** With a best trip time saved, open the page on a 568 by 320 touch screen, and tap the middle of "Practice".
- **Right answer.** The button can be read, and opens the list. README.md says that it's on the title, and its ticket said that all of practice works by touch and fits a phone.
- **What it did.** The advice hid the whole word and took the tap, so nothing opened. The tap also failed at 640 by 320, 667 by 331 and 800 by 280, and with no best saved at 640 by 300. It worked at 640 by 360 and 667 by 375. The pause menu has the same button.

### For the owner to decide

- **The advice can recommend a hop that loses to the belt.** With the medium bolt pinched by Space, S, D and F, the advice is to hop on A. That didn't reach the chute in a minute at 11 of 15 tempos, and took 19 to 57 seconds at the rest. Two legs take as little as 6, but the advice never says to free a spare finger.
- **Leaving the page and coming back doesn't pause,** as changing tabs does. Chromium brought the trip back with its clock running, and Space and F still held, though they had been let go on the other page.
- **A tap that begins and ends between two frames is lost,** and doesn't even start the clock. A trackpad's tap or an assistive device may be that quick.
- **If storage is blocked, the notice about it covers S, D and F** at 740 by 360, and was still there after 12 seconds. It has a "Dismiss" button, and bests still work within the visit.
