@import "stet/look";

/* Navy ink on warm paper, as in a minute book. The build works out the other colors from this. */
@palette { color: #24477f; gray: warm }

:root {
  --font-heading: "Iowan Old Style", "Palatino Linotype", Palatino, Charter, Georgia, serif;
  --fits: light-dark(#1d7a46, #5fcf8f);  /* a meeting that would be allowed */
  --limit: light-dark(#b76e00, #f0b040);  /* a chain that can take no more board members */
  --over: light-dark(#c02c2c, #f47c7c);  /* a majority */
}

.brand { font-family: var(--font-heading) }
.me { display: flex; align-items: center; gap: 0.5rem; color: inherit; text-decoration: none }
.narrow-form { max-width: 28rem }

.sign-in { width: 100%; max-width: 24rem; margin-inline: auto }
.signed-out { visibility: hidden }
.sign-in-again { width: 26rem; border: 0; background: none; box-shadow: none }
.sign-in-again[open] { display: grid; gap: 1rem }
.sign-in-again > .row { order: -1 }
.sign-in-again::backdrop { background: var(--background) }
fieldset[name=code] { display: contents }
.person { display: inline-flex; align-items: center; gap: 0.5rem }

.cards { display: grid; grid-template-columns: repeat(auto-fill, minmax(min(20rem, 100%), 1fr)); gap: 1rem; padding: 0; list-style: none }
.bench { grid-template-columns: repeat(auto-fill, minmax(min(14rem, 100%), 1fr)) }
.bench > li { display: flex; align-items: center; gap: 0.75rem }
.board-tag { color: var(--primary-text); font-size: 0.68rem; font-weight: 700; letter-spacing: 0.05em; text-transform: uppercase }
fieldset.bare { gap: 0.35rem; min-width: 0; padding: 0; border: 0 }
.prose { max-width: 46rem; white-space: pre-line; overflow-wrap: anywhere }
dialog.wide-dialog { width: min(70rem, 100vw - 2rem); max-width: none }
dialog.meeting-dialog { width: min(44rem, 100vw - 2rem); max-width: none }
.list > li > .newcomer-buttons { flex: none; margin-inline-start: auto }
