@import "stet/look";

/* The build works out the page's colors from this one. `stet doc PAGE-PARTS.look` has the other settings, and the classes. */
@palette { color: #4f46b8 }

/* In every drawing, the viewer is indigo and a colleague is teal. */
:root {
  --mine: light-dark(#4f46b8, #a9a3f7);
  --theirs: light-dark(#0b7a75, #4fd1c5);
  --last-call: light-dark(#b45309, #fbbf24);
  --deadline: light-dark(#c81e3a, #fb7185);
  --hatching: light-dark(#f0c987, #6b5220);
  --track: color-mix(in srgb, var(--foreground) 5%, var(--background));
}

/* ## Changes to Stet's look, so that long words fit on any screen */

/* A name can be one long word. */
h1, .alert { overflow-wrap: anywhere }

/* A list ends a long line with an ellipsis, which would hide hours or an address. */
.list > li > div, .list small { white-space: normal; overflow-wrap: anywhere }

/* A row's buttons go below its words together, rather than squeeze them. */
.list > li:has(> .row) { flex-wrap: wrap; row-gap: 0.25rem }
.list > li:has(> .row) > div { flex: 1 1 14rem }
.list > li > .row { --gap: 0.25rem; flex-wrap: wrap; max-width: 100% }

/* The notice of withdrawn invitations can list many. A toast can't be given a class, so this goes by its kind, which no other toast here has. */
.toast[data-kind="warning"] { max-height: 60dvh; overflow-y: auto; overflow-wrap: anywhere; align-items: start }

@media (max-width: 40rem) {
  .stats dt + dd { font-size: 1.375rem }
}

/* ## Signing in */

.welcome { display: grid; grid-template-columns: repeat(auto-fit, minmax(min(20rem, 100%), 1fr)); gap: 2.5rem; align-items: center; align-content: center; min-height: 90dvh; max-width: 58rem; margin-inline: auto; padding: 1.5rem }
.welcome h1 { font-size: 2.5rem; line-height: 1.1 }
.welcome h1 + p { font-size: 1.125rem; color: var(--muted-foreground) }
.welcome > div > svg { width: 3rem; height: 3rem; color: var(--primary-text) }
.sign-in { width: 100%; max-width: 24rem; margin-inline: auto }
.signed-out { visibility: hidden }
.sign-in-again { width: 26rem; border: 0; background: none; box-shadow: none }
.sign-in-again[open] { display: grid; gap: 1rem }
.sign-in-again > .row { order: -1 }
.sign-in-again::backdrop { background: var(--background) }

/* ## What the board and the plans share. Styles for one file's views are beside it, in src/. */

.controls { display: flex; flex-wrap: wrap; gap: 0.75rem; align-items: end; padding-bottom: 0.75rem }
.controls > label { flex: 1 1 9rem; max-width: 14rem }
.legend { display: flex; flex-wrap: wrap; gap: 0.375rem 1.25rem; padding: 0; font-size: 0.8125rem; color: var(--muted-foreground) }
