# Reviews

## 2027-01-09, of ee0c901

Tried in Chromium, in real time: whole trips by keyboard, carrying a bolt by touch, seven flattenings in the Stamping Line, practice from a pause with a bolt in hand and from the finish, the focus after the menus and results, garbled records, full storage, reloads, 150 random steps, and screens from 320 to 1280 wide. Tried on the rules: a hand left at every 10 of the Stamping Line, about 80 minutes of random keys with retries, 18 random carries with pauses (letting go at each tick that the advice said to), and a search for a way to overturn at the back wall, which reached 0.83 radians of the 1.8 needed. No proved rule failed.

### Bug: on a touch screen, the buttons do nothing while a finger key is held

So a phone's player can't pause with a bolt in hand.

- **Input.** On a 390 by 800 touch screen, crawl to the small bolt, and pinch it with two touches, on Space and F. Keep them down, and tap Pause with a third.
- **Right answer.** The game pauses and keeps the bolt, and then asks "Hold Space and F to carry on.", as it does for the P key. README.md says that a pause never costs a bolt or any time, and that the keys can be held on the screen. A phone has no P key.
- **What it did.** Nothing: no menu opened, and the clock ran on from 0:09.6 to 0:10.2. Pause worked only once both touches were lifted, which dropped the bolt ("Small bolt missing").
- **Other buttons.** With the pinch held, taps on "Retry stretch", "Turn sound off" and "Go back for it" did nothing either, though the advice offers that last one while the bolt is in hand. Nor did a result's "Try again", with one touch on A.

The touches were Chromium's simulated ones, and no real phone was tried. In `stet eval site/src/app.stet`, this counts no dialog with the thumb down, and one without:

    tab = open_blank_tab(); tab.add_touch_screen(); tab.resize(390, 800); tab.visit("/"); tab.set_frame_rate(10); if each(true, false) { tab.finger_down("Thumb", 10.0, 10.0, finger: 1) }; tab.finger_down("Pause", 10.0, 10.0, finger: 2); tab.finger_up(finger: 2); wait(500ms); tab.count(css("dialog"))

### For the owner to decide

- **The hand often doesn't go to the nearest mat,** which the ticket asks for. This is README.md's open question, and it isn't rare. A resting hand is flattened from 250 to 610 and from 750 to 1110, and in about half of each range the nearest mat is ahead and isn't used. On the page, hands flattened at 434, 975 and 1095 went to 130, 680 and 680. A hand at 629 is safely past the first press and 51 from the second mat, yet a retry sends it to 130, to cross that press again.
- **On a small phone, the advice hides the word "REST"** on the mat under the hand: wholly at 320 by 568 and 568 by 320, and partly at 740 by 360. Some green still shows, but the advice never mentions the mats.
- **"Start over" discards a trip without asking,** as README.md says. It's next to "Carry on" in the pause menu.
- **P doesn't pause on a Russian layout,** since it goes by its letter, as README.md says. The finger keys go by their places, so the game is otherwise playable there.
