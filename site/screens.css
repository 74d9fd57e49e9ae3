/* Every style that depends on the screen, with each condition written once. A rem is 16 pixels.

   This sheet comes before the others, so each selector begins with `main` in order to outrank them.
   screens.tests tries sizes on both sides of 46rem, 30rem and 39rem. */

/* THE CONSOLE AND THE RESULTS

   The player is still waving as the results appear, so on a touch screen or in a small window the
   keys mustn't move then. The rules in this part keep that true together:
   - Each grid for the results leaves the console the whole width at the bottom, as in play.
   - No `.with-results` rule changes the size of the console, or of anything in it.
   - Only a desktop is let off. Its condition is "neither narrow nor short", so its 46rem and 30rem
     have to change along with the two before it.

   The rolling chart, `.rhythm`, is hidden for a different reason in each of three places. */

/* On every screen, the results have their own charts. The rolling one keeps its room, since the keys
   would otherwise move into that. */
main.with-results { grid-template: "scene results" minmax(0, 1fr) "console console" auto / 46.5% minmax(0, 1fr) }
main.with-results .rhythm { visibility: hidden }

/* A narrow screen that's upright, such as a phone's, stacks what's otherwise side by side. */
@media (max-width: 46rem) and (orientation: portrait) {
  main .console { grid-template-columns: minmax(0, 1fr) }
  main.with-results { grid-template: "scene" minmax(0, 1fr) "results" minmax(0, 2fr) "console" auto / minmax(0, 1fr) }
  main .results { border-top: 1px solid var(--line); border-left: none }
  main .caption p:not(:first-child) { order: 1; width: 100% }
}

/* A short screen, such as a phone's on its side, has no room for the rolling chart at any time. */
@media (max-height: 30rem) {
  main .console { grid-template-columns: minmax(0, 40rem); padding-block: 0.4rem 0.7rem }
  main .keypad .key { height: 3.4rem }
  main .rhythm { display: none }
}

/* A desktop is played by its keyboard, so the keys may move. The results take the whole height, and
   the rolling chart gives up its room in the narrower console. */
@media (width > 46rem) and (height > 30rem) and (pointer: fine) {
  main.with-results { grid-template-areas: "scene results" "console results" }
  main.with-results .console { grid-template-columns: minmax(0, 32rem) }
  main.with-results .rhythm { display: none }
}

/* SMALLER TYPE AND MARGINS */

/* A screen that's narrow or short has little room for the results. */
@media (max-width: 46rem), (max-height: 30rem) {
  main .results { padding: 0.6rem 0.75rem }
  main .results header { gap: 0.4rem }
  main .results h2 { font-size: 1.1rem }
  main .results hgroup p { font-size: 0.85rem }
  main .results .legend, main .results ol { margin-top: 0.4rem }
}

/* A phone, either way up, has little room for the advice and an attempt's result over the picture. */
@media (max-width: 30rem), (max-height: 30rem) {
  main .advice { bottom: 0.3rem; padding: 0.15rem 0.8rem; font-size: 0.85rem }
  main .result { gap: 0.4rem; padding: 0.5rem 0.7rem }
  main .result h2 { font-size: 1.1rem }
}

/* THE TITLE */

/* The picture is short on a short screen, and on a small upright phone, where the top bar and the
   console have two rows each. It has no room for the button above the advice, so that goes beside
   the heading. */
@media (max-height: 30rem), (max-width: 46rem) and (max-height: 39rem) {
  main .title { display: grid; grid-template: minmax(2.75rem, auto) / 1fr auto 1fr; align-items: center; padding-top: 0.2rem }
  main .title h1 { grid-area: 1 / 2; margin: 0; font-size: clamp(1.3rem, 5vw, 2rem) }
  main .title button { grid-area: 1 / 3; justify-self: start; margin: 0 0 0 0.75rem }
  main .title p, main .title .best { grid-column: 1 / -1; margin-top: 0; font-size: 0.85rem }
}

/* THE TOP BAR */

/* On a tablet, or anything narrower, its buttons have only their icons. */
@media (max-width: 60rem) {
  main .bar { gap: 0.3rem 0.8rem; padding-inline: 0.75rem }
  main .bar .buttons span { display: none }
}

/* On a narrow screen, the bolts have a row of their own. */
@media (max-width: 46rem) {
  main .bar { flex-wrap: wrap; justify-content: space-between }
  main .bar .route { min-width: 9rem }
  main .bar .manifest { order: 1; justify-content: space-between; width: 100% }
  main .bar .clock { min-width: 0; font-size: 1.1rem }
  main .bar .buttons button { padding-inline: 0.5rem }
}

/* On an upright phone, the word "Practice" goes above the stretch's name. */
@media (max-width: 28rem) {
  main .bar .practice span { display: block; font-size: 0.75rem; line-height: 1.1 }
}
