@import "stet/look";

/* Navy ink on warm paper, as in a minute book. The build works out the other colors from this. */
@palette { color: #24477f; gray: warm }

:root {
  --font-heading: "Iowan Old Style", "Palatino Linotype", Palatino, Charter, Georgia, serif;
  --fits: light-dark(#1d7a46, #5fcf8f);  /* a meeting that would be allowed */
  --limit: light-dark(#b76e00, #f0b040);  /* a chain that can take no more board members */
  --over: light-dark(#c02c2c, #f47c7c);  /* a majority */
}

/* The frame */
.brand { font-family: var(--font-heading) }
.me { display: flex; align-items: center; gap: 0.5rem; color: inherit; text-decoration: none }
.alert { max-width: none }
.prose { max-width: 46rem; white-space: pre-line; overflow-wrap: anywhere }
.cards { display: grid; grid-template-columns: repeat(auto-fill, minmax(min(20rem, 100%), 1fr)); gap: 1rem; padding: 0; list-style: none }
.notice { display: grid; justify-items: center; gap: 1rem; padding: 15dvh 1rem 2rem; text-align: center }
.notice > * { max-width: 34rem; margin: 0 }
.notice > svg { width: 2.5rem; height: 2.5rem; color: var(--primary-text) }

/* Forms and dialogs */
.narrow-form { max-width: 28rem }
fieldset.bare { gap: 0.35rem; min-width: 0; padding: 0; border: 0 }
.multi-select input { min-width: 7.5rem }
dialog.wide-dialog { width: min(82rem, 100vw - 2rem); max-width: none }
dialog.meeting-dialog { width: min(46rem, 100vw - 2rem); max-width: none }

/* People */
.person { display: inline-flex; align-items: center; gap: 0.5rem }
.board-tag { color: var(--primary-text); font-size: 0.68rem; font-weight: 700; letter-spacing: 0.05em; text-transform: uppercase }
.bench { grid-template-columns: repeat(auto-fill, minmax(min(14rem, 100%), 1fr)) }
.bench > li { display: flex; align-items: center; gap: 0.75rem }
.bench h3 { margin: 0 }
.newcomer { flex-wrap: wrap }
.newcomer > :first-child { flex: 1 1 15rem }
.newcomer > .row { flex: none }
td.email { flex-basis: 40% }

/* Signing in */
.sign-in { width: 100%; max-width: 24rem; margin-inline: auto }
.sign-in button { width: 100% }
.signed-out { visibility: hidden }
.sign-in-again { width: 26rem; border: 0; background: none; box-shadow: none }
.sign-in-again[open] { display: grid; gap: 1rem }
.sign-in-again > .row { order: -1 }
.sign-in-again::backdrop { background: var(--background) }
fieldset[name=code] { display: contents }
