@import "stet/look";

/* The green of a celadon bowl, on warm grays. The build works out the page's colors from it. */
@palette { color: #2f6f5e; gray: warm }

/* The text is large, since many who come to dawn prayer are elderly. */
:root {
  --font-size: 17px;
  --font-heading: "Iowan Old Style", Charter, Georgia, "Liberation Serif", "Noto Serif KR", serif;
  --spacing: 4.5px;
  --radius: .75rem;
  --amber: light-dark(#9a4f0b, #f0b46c);
  --sun: #f6c177;
  --on-sun: #3b2405;
  --tint: color-mix(in oklab, var(--primary) 10%, var(--card));
}

/* The sky behind the screens that visitors see. */
.dawn {
  min-height: 100dvh;
  background:
    radial-gradient(70% 55% at 50% 108%, light-dark(#ffd08a, #8a5526), transparent),
    linear-gradient(light-dark(#e3ebf2, #131a2b), light-dark(#fcefe0, #30283a));
}

.flow section:not(.card) { border-top: 1px solid var(--border) }
.brand { white-space: nowrap }

.dish { flex: none; width: 1em; height: 1em }
.dish .steam { fill: none; stroke: #b9ab95; stroke-width: 2.5; stroke-linecap: round }
.account, .language { display: flex; gap: .375em; align-items: center; color: inherit; text-decoration: none }
.account .wide-only { max-width: 9rem; overflow: hidden; text-overflow: ellipsis; white-space: nowrap }
.language { margin-inline-end: .5em; color: var(--muted-foreground) }

/* Korean would otherwise wrap in the middle of a word. */
:root:lang(ko) { word-break: keep-all }

/* Signing in. */
.sign-in { width: 100%; max-width: 24rem; margin-inline: auto }
.sign-in button { width: 100%; min-height: 2.75rem }
.signed-out { visibility: hidden }
.sign-in-again { width: 26rem; border: 0; background: none; box-shadow: none }
.sign-in-again[open] { display: grid; gap: 1rem }
.sign-in-again > .row { order: -1 }
.sign-in-again::backdrop { background: var(--background) }
fieldset[name=code] { display: contents }

/* The row of links between the volunteers' screens. It scrolls sideways on a phone. */
.sections { display: flex; gap: clamp(.9rem, 3.5vw, 1.5rem); overflow-x: auto; box-shadow: inset 0 -1px var(--border) }
.sections a { padding-block: .5rem; border-bottom: 3px solid transparent; color: var(--muted-foreground); font-weight: 600; text-decoration: none; white-space: nowrap }
.sections a[aria-current] { border-color: var(--primary); color: var(--foreground) }

/* A list with a row for each day, which begins with a picture. */
.days > li { gap: .75rem; align-items: center }
.days > li > svg { flex: none; width: 2rem; height: 2rem; margin: 0 }
.days time { font-weight: 600 }
.days > li > svg:not(.dish) { padding: .3rem; color: var(--muted-foreground) }
.away { display: flex; gap: 1rem; justify-content: space-between }
.away span { overflow-wrap: anywhere }

/* The home screen has a tab for each person of a household. */
[role=tablist] { flex-wrap: wrap; row-gap: 0 }
.flow [role=tabpanel] section:not(.card) { border-top: 0 }

@media (max-width: 40rem) {
  .sections { justify-content: space-between; gap: .5rem; font-size: .88rem }
}

/* Otherwise the bar is wider than the smallest phones, and the page slides sideways. */
@media (max-width: 22rem) {
  .brand { font-size: .95rem }
  .language { margin-inline-end: 0 }
}

/* On a tablet the links don't fit beside the account, so they get a row of their own. */
@media (min-width: 48.01rem) and (max-width: 78rem) {
  .shell > header { flex-wrap: wrap; height: auto; padding-block: .5rem; row-gap: .25rem }
  .shell > header > nav { order: 1; flex-basis: 100% }
  .shell > header > .row { margin-inline-start: auto }
}

/* The question at closing may have a long email address in it. */
dialog p { overflow-wrap: anywhere }
