@import "stet/look";

@palette { color: #b8690f; gray: warm }

:root {
  --font-heading: "Iowan Old Style", "Palatino Linotype", Palatino, Georgia, "Liberation Serif", serif;
  --radius: 0.7rem;
  --rim: light-dark(#e9b95c, #b07d2e);
}

/* Anything that's the color of a honey has one of these classes. */
.clover { --honey-light: #ffe680; --honey: #fcc932; --honey-deep: #eba817; --honey-ink: #5c3503; }
.lime { --honey-light: #b3dc78; --honey: #7fbb4b; --honey-deep: #5a9c3c; --honey-ink: #14360c; }
.heather { --honey-light: #c76bb0; --honey: #a24692; --honey-deep: #843479; --honey-ink: #fff0fb; }
