@import "stet/look";

@palette { color: #2f6b4f; gray: warm }

:root {
  --font-heading: "Iowan Old Style", "Palatino Linotype", Charter, Georgia, serif;
  --font-size: 1rem;
}

/* The frame */
main.flow { display: flex; flex-direction: column; gap: 1.5rem }
/* A dialog is centered by its margins. */
main.flow > :where(:not(dialog)) { margin-block: 0 }
.account { display: flex; align-items: center; gap: 0.5rem; color: inherit; text-decoration: none }
.account-name { max-width: 7rem; overflow: hidden; text-overflow: ellipsis; white-space: nowrap }
@media (max-width: 84rem) { .shell:has(> header > nav) .account-name { display: none } }
@media (48rem < width) { .shell > header > nav svg { display: none } }
@media (48rem < width < 70rem) { .shell:has(> header > nav) .brand span { display: none } }
@media (48rem < width < 58rem) { .shell > header > nav > a { padding-inline: 0.3rem; font-size: 0.875rem } }
.language { display: inline-flex; align-items: center; gap: 0.4rem; font-size: 0.875rem }
.brand { font-family: var(--font-heading) }
.nav-count {
  min-width: 1.1rem;
  border-radius: 1rem;
  background: var(--primary);
  color: var(--primary-foreground);
  font-size: 0.6875rem;
  line-height: 1.1rem;
  text-align: center;
}
@media (max-width: 48rem) {
  .shell nav > a { position: relative }
  .nav-count { position: absolute; top: 0.1rem; left: calc(50% + 0.4rem) }
}
main.flow > .eyebrow {
  display: flex;
  flex-wrap: wrap;
  gap: 0 1rem;
  margin-bottom: -1rem;
  color: var(--muted-foreground);
  font-size: 0.875rem;
}
.halves {
  display: grid;
  gap: 1.5rem;
  grid-template-columns: repeat(auto-fit, minmax(min(22rem, 100%), 1fr));
  align-items: start;
}

/* Forms */
.medium { max-width: 42rem }
.pair { display: grid; gap: 1rem; grid-template-columns: repeat(auto-fit, minmax(11rem, 1fr)) }

/* Cards */
.cards {
  display: grid;
  gap: 1rem;
  grid-template-columns: repeat(auto-fill, minmax(min(26rem, 100%), 1fr));
  padding: 0;
  list-style: none;
}
.card > .alert { max-width: none }
.cards > li { position: relative; margin: 0; overflow-wrap: anywhere }
.cards > li:has(.covers-card):hover { border-color: var(--primary) }
.covers-card { color: inherit; text-decoration: none }
.covers-card::after { content: ""; position: absolute; inset: 0 }

/* Signing in */
.sign-in { width: 100%; max-width: 24rem; margin-inline: auto }
.signed-out { visibility: hidden }
.sign-in-again { width: 26rem; border: 0; background: none; box-shadow: none }
.sign-in-again[open] { display: grid; gap: 1rem }
.sign-in-again > .row { order: -1 }
.sign-in-again::backdrop { background: var(--background) }
fieldset[name=code] { display: contents }

/* The two sides. The grower is leaf green, and the mill is the red earth of the road to it. */
.grower { --side: light-dark(#2f6b4f, #79c49c) }
.mill { --side: light-dark(#c8782a, #e0994d) }
.side-tag::before {
  content: "";
  display: inline-block;
  width: 0.6em;
  height: 0.6em;
  margin-inline-end: 0.45em;
  border-radius: 2px;
  background: var(--side);
  print-color-adjust: exact;
}
.side-card { border-top: 4px solid var(--side) }
.person { align-self: center; min-width: 0; overflow-wrap: anywhere }

/* Entries */
.signatures { color: var(--muted-foreground); font-size: 0.875rem; overflow-wrap: anywhere }
.signatures p { margin: 0 }
.address { color: var(--foreground); font: 0.8125rem / 1.5 var(--font-mono); overflow-wrap: anywhere }
/* A list would cut these short, but a statement is a record. */
.work-line small { white-space: normal; overflow-wrap: anywhere }
.change { padding: 0.1em 0.45em; border-radius: 4px; font-size: 0.8125rem }
@media print { .no-print { display: none } }

/* The proposal's rows of jobs */
.job-fields { display: grid; grid-template-columns: minmax(0, 1fr) 4.25rem 3.75rem auto; gap: 0.4rem }
.job-fields > small { color: var(--muted-foreground) }
.job-fields > div { display: grid; grid-column: 1 / -1; grid-template-columns: subgrid }
.job-fields input { width: 100% }

/* Divisions */
.division { display: grid; gap: 0.5rem }
.two-sides { display: flex; flex-wrap: wrap; justify-content: space-between; gap: 0 1rem; margin: 0 }
.two-sides > .mill { margin-inline-start: auto; text-align: end }
.two-sides dt { color: var(--muted-foreground); font-size: 0.875rem }
.two-sides dd { margin: 0; font-size: 1.375rem; font-weight: 600; white-space: nowrap }
@media (max-width: 40rem) {
  .totals > :first-child { grid-column: 1 / -1 }
  .totals > :not(:first-child) dd { font-size: 1.375rem }
}
.share-bar {
  height: 0.625rem;
  overflow: hidden;
  border-radius: 1rem;
  background: var(--side);
  print-color-adjust: exact;
}
.share-bar > div { height: 100%; background: var(--side); box-shadow: 2px 0 var(--card) }

/* A day's waiting cuttings */
.day > *, .day-question p { margin-block: 0 }
.day-lines .wrap { min-width: 0; overflow-wrap: anywhere }
.day-lines td > .row { flex-wrap: nowrap; justify-content: end }
.day-lines dialog { font-size: var(--font-size); white-space: normal; text-align: start }
@media (60rem < width) {
  .day-lines tr > :not(:first-child) { padding-inline: 1.25rem 0 }
  .day-lines .side-tag::before { display: none }
}
/* The table's own cards would be as tall as the ones that these lines replaced. */
@media (width <= 60rem) {
  .day-lines :is(table, tbody) { display: block }
  .day-lines thead { position: absolute; width: 1px; height: 1px; overflow: hidden; clip-path: inset(50%) }
  .day-lines tr {
    display: grid;
    grid-template:
      "number note answer"
      "volume recorder answer"
      "grower mill answer" / minmax(0, 1fr) minmax(0, 1fr) 5.5rem;
    gap: 0 0.5rem;
    height: auto;
    padding-block: 0.375rem;
    border-top: 1px solid var(--border);
    font-size: 0.875rem;
  }
  .day-lines tr > * {
    width: auto;
    min-width: 0;
    max-width: none;
    height: auto;
    padding: 0;
    border: 0;
    background: none;
    box-shadow: none;
    text-align: start;
    white-space: normal;
    overflow-wrap: anywhere;
  }
  .day-lines tr > :nth-child(3) { grid-area: volume; font-weight: 600 }
  .day-lines tr > :nth-child(4) { grid-area: grower }
  .day-lines tr > :nth-child(5) { grid-area: mill }
  .day-lines tr > :nth-child(6) { grid-area: recorder }
  .day-lines tr > :nth-child(7) { grid-area: answer; align-self: center }
  .day-lines td > .row { flex-direction: column; align-items: stretch; gap: 0.25rem }
}

/* Settlements */
.settlement { overflow-wrap: anywhere }
dialog.settling { width: 40rem }
.settling .lines { max-height: 14rem }
@media (max-width: 70rem) { .balance dt + dd { font-size: 1.375rem } }
.lines .wrap { overflow-wrap: anywhere }
.changes-hands { max-width: none; font-size: 1.125rem; font-weight: 600 }

/* The overview */
.waiting { display: flex; flex-wrap: wrap; gap: 0.25rem 2rem }
/* A phone has no room for the mill's column, which is just the rest of the grower's. */
@media (max-width: 30rem) { .shifts tr > :last-child { display: none } }
.step-icon { width: 2rem; height: 2rem; color: var(--primary-text) }
.ownership > p { max-width: none; text-align: center }
.ownership .two-sides { display: grid; grid-template-columns: 1fr 1fr }
.owner { display: grid; grid-row: span 3; grid-template-rows: subgrid; overflow-wrap: anywhere }
.two-sides .owner dd {
  color: var(--side);
  white-space: normal;
  font: 600 clamp(2.25rem, 7vw, 3.5rem) / 1.15 var(--font-heading);
}
.two-sides .owner .basis { color: var(--muted-foreground); font: 0.875rem var(--font-sans) }
