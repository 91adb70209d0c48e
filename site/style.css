@import "stet/look";

@palette { color: #1f5f7a; gray: warm }

:root {
  --font-size: 15px;
  --font-heading: Charter, "Iowan Old Style", "Sitka Text", Georgia, "Liberation Serif", serif;
}

/* Each part in a dispute has one color, wherever their name or their words appear. */
.opener { --voice: light-dark(#1f6685, #7cc0de) }
.opponent { --voice: light-dark(#a3481a, #f0a578) }
.moderator { --voice: light-dark(#6a4a9c, #bfa6ea) }
.opener, .opponent, .moderator { --voice-tint: color-mix(in srgb, var(--voice) 8%, var(--card)) }
.voice { color: var(--voice) }
:is(.opener, .opponent, .moderator) .avatar { background: var(--voice); color: var(--background) }

/* What people have written is set like a book, and keeps their line breaks. */
.words { font: 1.1rem / 1.5 var(--font-heading); white-space: pre-line }
textarea.words { min-height: 7.5rem; white-space: pre-wrap }

.status { white-space: normal }
h1 { font-size: clamp(1.6rem, 4vw, 2.2rem) }
main { overflow-wrap: anywhere }
form.card, #turn form, .exchange form, .cut-short { max-width: none }
nav .badge { background: var(--primary); color: var(--primary-foreground); font-weight: 600 }
.brand { font-family: var(--font-heading); font-size: 1.2rem }
.me { display: flex; gap: 0.5rem; align-items: center; color: inherit; text-decoration: none }

@media print {
  .shell > header:has(~ main #record), .toasts { display: none }
}

/* These are spaced by their grids' gaps. */
:is(.card, .stack, .conversation, .heading) :is(h1, h2, h3, p, ol, blockquote) { margin-block: 0 }

.sign-in { width: 100%; max-width: 24rem; margin-inline: auto }
.signed-out { visibility: hidden }
.sign-in-again { width: 26rem; border: 0; background: none; box-shadow: none }
.sign-in-again[open] { display: grid; gap: 1rem }
.sign-in-again > .row { order: -1 }
.sign-in-again::backdrop { background: var(--background) }
fieldset[name=code] { display: contents }
