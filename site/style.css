@import "stet/look";

/* Red and amber are kept for repeats, so the station's own color is far from both. */
@palette { color: #5a45d6 }

:root {
  --tone-playing: light-dark(#5a45d6, #9385f2);
  --tone-clear: light-dark(#1a8a55, #4cc38a);
  --tone-near: light-dark(#dc9412, #f0b03c);
  --tone-daily: light-dark(#d3303a, #f2606a);
}

.written { white-space: pre-line; overflow-wrap: anywhere }
.category-tag { display: inline-flex; gap: .45em; align-items: center; overflow-wrap: anywhere }
.category-tag i { flex: none; width: .62em; height: .62em; border-radius: 50% }
.category-tags { display: inline-flex; flex-wrap: wrap; gap: 0 .8em }
.back-link { display: flex; align-items: center; width: fit-content; margin: 0 0 .3rem -.25rem; color: var(--muted-foreground); text-decoration: none }
.back-link:hover { color: var(--primary-text) }
.sides { display: grid; grid-template-columns: repeat(auto-fit, minmax(min(22rem, 100%), 1fr)); gap: 1rem }
.sides > * { margin: 0 }
.card > .sides { gap: 1.5rem 2.5rem }
.row > :is(h2, h3) { align-self: center; margin: 0 }
main > section.card { margin-top: 1rem }
.comparison { grid-template-columns: minmax(0, 1fr) }
.comparison:not([aria-label]) { margin-top: 1rem; padding-top: 0; border-top: 0 }
.category-heading { font-size: 1.4rem }
.card > h2 { margin-bottom: 0 }

/* A screen's main form, which keeps its own place, so that it never covers a chart. */
.action-bar { max-width: none; display: flex; flex-flow: row wrap; gap: .6rem; align-items: start; padding: .75rem; border: 1px solid var(--border); border-radius: var(--radius); background: var(--card) }
.action-bar label { overflow-wrap: anywhere }
.action-bar label:not(:first-of-type) { margin-top: .75rem }
.action-bar > div { flex: 1 1 16rem }
.action-bar p.muted { margin: .45rem .25rem }
.action-bar textarea { min-height: 0; max-height: 8rem }

.spread { justify-content: space-between }

/* The frame */
.shell > header { background: #181431; color: var(--foreground) }
.shell > header nav a:is([aria-current], :hover) { background: rgb(255 255 255 / .1) }
.to-do { margin-inline-start: auto; border-radius: 999px; background: var(--primary); color: var(--primary-foreground) }
.me { flex-wrap: nowrap; justify-content: space-between }
.me > a { display: flex; gap: .6rem; align-items: center; min-width: 0; color: inherit; text-decoration: none; line-height: 1.25 }
.me small { display: block; color: var(--muted-foreground) }
.song-lines { min-height: 5.5rem; max-height: 16rem }
.short-form { max-width: 30rem }

/* Signing in */
.welcome { display: grid; grid-template-columns: repeat(auto-fit, minmax(min(20rem, 100%), 1fr)); gap: 3rem; align-content: center; align-items: center; min-height: 100dvh; max-width: 62rem; margin-inline: auto; padding: 1.5rem }
.welcome h1 { font-size: clamp(2rem, 4vw, 3rem); line-height: 1.1 }
.teaser { display: grid; grid-template-columns: 1fr 1fr; gap: 1.25rem; margin-top: .5rem }
.teaser figure { margin: 0 }
.teaser figcaption { margin-top: .4rem; color: var(--muted-foreground); font-size: .8rem }
.wordmark { display: flex; gap: .5rem; align-items: center; color: var(--primary-text); font-size: 1.15rem; font-weight: 650 }
.sign-in { width: 100%; max-width: 24rem; margin-inline: auto }
.signed-out { visibility: hidden }
.sign-in-again { width: 26rem; border: 0; background: none; box-shadow: none }
.sign-in-again[open] { display: grid; gap: 1rem }
.sign-in-again > .row { order: -1 }
.sign-in-again::backdrop { background: var(--background) }
fieldset[name=code] { display: contents }
