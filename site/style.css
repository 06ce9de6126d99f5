@import "stet/look";

@palette { color: #2f8fd8; gray: cool }

/* The page is dark, like a bridge at night. The light colors are for paper. */
:root {
  --surface: light-dark(#fff, #101c2b);
  --well: light-dark(#f3f6fa, #0a1421);
  --rule: light-dark(#d5dde7, #223349);
  --agreed: light-dark(#1d7a4d, #58c88c);
  --outvoted: light-dark(#c62a2a, #ff6b66);
  --undecided: light-dark(#946200, #f5bd4f);
  --quiet: light-dark(#566578, #93a6bd);

  /* The look's own surfaces are tinted to match. */
  --background: var(--surface);
  --card: var(--surface);
  --popover: light-dark(#fff, #142236);
  --muted: light-dark(#f3f6fa, #16263a);
  --secondary: light-dark(#e9eef4, #1c2f47);
  --accent: light-dark(#e6ecf3, #20354f);
  --border: var(--rule);
  --input: light-dark(#6f7f92, #748aa5);
  --muted-foreground: var(--quiet);
}

.page {
  min-height: 100dvh;
  padding: 0 clamp(0.6rem, 2vw, 1.75rem) 2rem;
  background: light-dark(#fff, #08111c);
  font-variant-numeric: tabular-nums;
}

.page > * { max-width: 110rem; margin-inline: auto }

/* Red and amber belong to the vote, so no sensor has them. */
.sensor-0 { --ink: light-dark(#0b6fc2, #5cb8ff) }
.sensor-1 { --ink: light-dark(#7145d6, #bda2ff) }
.sensor-2 { --ink: light-dark(#00806b, #3ddbc0) }
.sensor-3 { --ink: light-dark(#6b5a3a, #ece2cb) }
.sensor-4 { --ink: light-dark(#b5307f, #ff9ad5) }
.sensor-5 { --ink: light-dark(#557a00, #b5e061) }
.sensor-6 { --ink: light-dark(#3a47c9, #8290ff) }
.sensor-7 { --ink: light-dark(#52606d, #9fb0bf) }

.tone-agreed { --tone: var(--agreed) }
.tone-outvoted { --tone: var(--outvoted) }
.tone-undecided, .tone-disputed { --tone: var(--undecided) }
.tone-unchecked, .tone-silent { --tone: var(--quiet) }

.panel {
  min-width: 0;
  padding: 0.85rem 1rem;
  border: 1px solid var(--rule);
  border-radius: 12px;
  background: var(--surface);
}

.panel h2 { margin: 0; font-size: 1rem }

.hint { margin: 0; color: var(--quiet); font-size: 0.8rem }

/* On a phone the report's rows are cards, and the sentence needs a line to itself. */
td.account-cell { grid-column: 1 / -1; flex-basis: 100% }
