@import "stet/look";

/* The build works out the page's colors from this one. `stet doc PAGE-PARTS.look` has the other settings, and the classes. */
@palette { color: #a8482c; gray: warm }

:root {
  --font-size: 15px;
  --font-heading: "Iowan Old Style", "Palatino Linotype", Charter, Georgia, serif;
}

h1 { overflow-wrap: anywhere }
h2 { font-family: var(--font-heading); font-size: 1.25rem }

.sign-in { width: 100%; max-width: 24rem; margin-inline: auto }
.signed-out { visibility: hidden }
.sign-in-again { width: 26rem; border: 0; background: none; box-shadow: none }
.sign-in-again[open] { display: grid; gap: 1rem }
.sign-in-again > .row { order: -1 }
.sign-in-again::backdrop { background: var(--background) }
fieldset[name=code] { display: contents }

/* A short message that has the screen to itself. */
.notice { width: min(28rem, 100% - 2rem); margin: 3rem auto }
.notice > svg { width: 2.25rem; height: 2.25rem; color: var(--primary-text) }

/* Fields that sit side by side. */
.pair { display: grid; grid-template-columns: 1fr 1fr; gap: 1rem }

.byline { color: var(--primary-text); font-family: var(--font-heading); font-style: italic }
.back { display: inline-flex; gap: 0.35rem; align-items: center; text-decoration: none }

/* A line of small details. */
.facts { display: flex; flex-wrap: wrap; gap: 0.2rem 0.9rem; align-items: center; font-size: 0.85rem }

/* A main column, with a narrow one beside it where there's room. */
.with-aside { display: grid; grid-template-columns: minmax(0, 1fr); gap: 1rem 1.5rem; align-items: start }

@media (width >= 52rem) {
  .with-aside { grid-template-columns: minmax(0, 1fr) 18rem }
}

/* Between a phone, whose links are at the bottom, and a wide window, a steward's need their own row. */
@media screen and (48rem < width < 66rem) {
  .many-links { flex-wrap: wrap; row-gap: 0.25rem; height: auto; padding-block: 0.5rem }
  .many-links > nav { order: 1; flex: 1 0 100%; flex-wrap: wrap }
  .many-links + main { --below-bar: 6.25rem }
}

/* On a small phone, the count of newcomers would run into the next link. */
@media (width < 24rem) {
  .many-links .badge { inset-inline: auto 0 }
}

/* A thread can be printed for the landlord, with no trace of who printed it. */
@media print {
  .screen-only, .back { display: none }
}

/* A letter is printed with none of the app around it. */
@media print {
  .shell:has(.paper) > header { display: none }
}

/* The look cuts a long row short, but every word of these matters. */
.list > li > div, .list > li small { white-space: normal; overflow-wrap: anywhere }
.list > li > small { flex: none }
