@import "stet/look";

@palette { color: #b8690f; gray: warm }

/* The layouts. With no media query, the page has three columns: the calendar, the comb and the
   jars. A layout that's indented applies only within the one above it, and builds on that.

   compact          Up to 56rem wide, or up to 64rem if it's upright or at most 32rem high, as on a
                    phone or an upright tablet. The comb goes between the calendar and the jars.
                    It's here, and in app.css, calendar.css, controls.css, forecast.css and
                    orders.css.
     short          At most 46rem both ways, or at most 32rem high. The season's note is left out.
                    It's in app.css.
     small card     At most 56rem both ways, or at most 32rem high. The ending card shrinks. It's
                    in ending.css.
     side by side   At least 40rem wide and at most 32rem high, as on a phone that's on its side,
                    or else a half screen. The comb is left of the rest. It's in app.css and
                    meadow.css.
       half screen  Over 46rem and up to 56rem wide, over 32rem high and not upright. The look
                    ahead goes under the jars. It's in app.css.

   A query can't be shared, since the build leaves custom media to the browser. So each copy has a
   comment that names its layout. Change all of its copies together, and if you move one of these
   limits, move it in each layout that has it. styles.tests compares the copies, and layout.tests
   tries the windows. */

:root {
  --font-heading: "Iowan Old Style", "Palatino Linotype", Palatino, Georgia, "Liberation Serif", serif;
  --radius: 0.7rem;
  --rim: light-dark(#e9b95c, #b07d2e);
  --wax: #5b3716;
  --hollow: #38200b;
  --wash: light-dark(#fcf1d3, #3a2e20);
  --paper: light-dark(#fffdf6, #2b2219);
  --ink: light-dark(#33200d, #f7ecd8);
  --soft-ink: light-dark(#6b573c, #c9b89d);
}

body {
  color: var(--ink);
  background: linear-gradient(light-dark(#fdf6e1, #17141f), light-dark(#fbe7b7, #2c2015));
}

h2 { font-family: var(--font-heading); }

dialog { color: inherit; background: var(--paper); }
dialog > header { display: flex; align-items: center; justify-content: space-between; }
dialog > header h2 { margin: 0; font-size: 1.5rem; }

/* Stet's own notices lie outside the page, and have other colors. */
:where(.page) :is(button, .button):not(.primary, .ghost) {
  color: inherit;
  background: var(--paper);
  box-shadow: 0 0 0 1px light-dark(#dcc186, #5c4930), 0 2px 0 1px light-dark(#dcc186, #5c4930);

  &:hover:not(:disabled) { background: var(--wash); }
}

.panel {
  padding: 0.9rem;
  border: 1px solid light-dark(#e9d6a6, #4a3a27);
  border-radius: 1rem;
  background: var(--paper);
  box-shadow: 0 6px 18px -10px light-dark(#8a5a1a66, #000);
}

.panel > h2 { margin: 0 0 0.6rem; font-size: 1.15rem; }

/* Layout: compact. */
@media (max-width: 56rem), (max-width: 64rem) and ((orientation: portrait) or (max-height: 32rem)) {
  .panel { padding: 0.35rem; border-radius: 0.8rem; }
  .panel > h2 { margin: 0 0 0.2rem; font-size: 0.95rem; text-align: center; }
}

/* Anything that's the color of a honey has one of these classes. */
.clover { --honey-light: #ffe680; --honey: #fcc932; --honey-deep: #eba817; --honey-ink: #5c3503; }
.lime { --honey-light: #b3dc78; --honey: #7fbb4b; --honey-deep: #5a9c3c; --honey-ink: #14360c; }
.heather { --honey-light: #c76bb0; --honey: #a24692; --honey-deep: #843479; --honey-ink: #fff0fb; }
