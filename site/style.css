@import "stet/look";

@palette { color: #b4532a; gray: warm }

:root {
  --radius: 0.75rem;
  --font-size: 15px;
  --font-heading: "Iowan Old Style", "Palatino Linotype", Charter, Georgia, serif;
}

h2 { font-family: var(--font-heading); font-size: 1.3rem }
main > section { border-top: 1px solid var(--border); padding-top: 1.5rem }
nav .badge { background: var(--primary); color: var(--primary-foreground) }
.own-name { max-width: 10rem; overflow: hidden; text-overflow: ellipsis }

/* What people type can be any length, and a name can be in any sentence, so everything wraps. */
body { overflow-wrap: anywhere }
.written { white-space: pre-line }
td.person, .list small { white-space: normal }
.list li > div { min-width: 6rem }
@media (max-width: 40rem) {
  .members :is(th, td) { padding-inline: 0 0.5rem; font-size: 0.85rem }
  .members td:last-child { padding-inline: 0 }
  .members .status { white-space: normal; overflow-wrap: normal }
}

.doorstep, .left-behind { width: 100%; max-width: 34rem; margin-inline: auto }
.doorstep { padding: 2rem }
.halves { --column-width: 24rem; --gap: 2rem; align-items: start }
.new-promise textarea { min-height: 5.5rem; font: 1.25rem/1.35 var(--font-heading) }
.withdrawn { flex-direction: column }
.legend { display: grid; gap: 0.5rem; font-size: 0.85rem; text-align: center }
.legend .row { justify-content: center }

.journal {
  display: grid;
  grid-template-columns: repeat(auto-fill, minmax(min(24rem, 100%), 1fr));
  gap: 1rem;
}
.journal > * { align-content: start }

.setting {
  display: grid;
  grid-template-columns: repeat(auto-fit, minmax(min(20rem, 100%), 1fr));
  gap: 1rem 3rem;
  align-items: start;
}
.setting > * { margin-block: 0 }
.setting form input { width: 100% }

.sign-in button { width: 100% }
.sign-in { width: 100%; max-width: 24rem; margin-inline: auto }
.signed-out { visibility: hidden }
.sign-in-again { width: 26rem; border: 0; background: none; box-shadow: none }
.sign-in-again[open] { display: grid; gap: 1rem }
.sign-in-again > .row { order: -1 }
.sign-in-again::backdrop { background: var(--background) }
fieldset[name=code] { display: contents }
