@import "stet/look";
@import "./board.css";
@import "./permit.css";

@palette { color: #0e7fc0; gray: cool }

:root {
  --font-size: 14px;
  --radius: 8px;
  --good: light-dark(#0b7048, #5fd9a4);
  --bad: light-dark(#b91f32, #ff8791);
  --waiting: light-dark(#9a4a00, #ffab5e);
  --job: light-dark(#a3218e, #ff9bee);
}

.app { max-width: 120rem; margin-inline: auto; padding: 0 1.25rem 3rem }

.masthead { display: flex; flex-wrap: wrap; align-items: center; gap: 0.5rem 1rem; padding-block: 0.9rem }
.masthead hgroup { margin-inline-end: auto }
.masthead h1 { margin: 0; font-size: 1.35rem }
.masthead p { margin: 0; color: var(--muted-foreground) }
.toolbar { --gap: 0.15rem }

.lost-plant { display: flex; align-items: center; justify-content: space-between; gap: 1rem; margin-bottom: 1rem }
.lost-plant p { margin: 0 }

.bench {
  display: grid;
  grid-template: "settings board findings" "reports reports reports" / 15.5rem minmax(0, 1fr) 19rem;
  align-items: start;
  gap: 1.25rem;
}

.bench > .board { grid-area: board }
.bench h2 { margin: 0; font-size: 1rem }

.settings { grid-area: settings; display: grid; gap: 0.9rem 2rem }
.settings section { display: grid; align-content: start; gap: 0.45rem; padding-top: 0.7rem; border-top: 1px solid var(--border); outline: none }
.settings header, .setting { display: flex; align-items: center; justify-content: space-between; gap: 0.5rem; font-weight: normal }
.settings small { color: var(--muted-foreground) }
.settings .segmented { display: flex; width: 100% }
.settings .segmented button { flex: 1 }
.setting .input { width: 7rem; padding-inline-end: 0.6rem; color: var(--muted-foreground) }
.setting input { color: var(--foreground); min-width: 0; text-align: end }
.setting select { width: 12rem }
.setting.hall { gap: 0.25rem }
.setting.hall label { flex: 1 }
.stepper { display: flex; align-items: center }
.stepper output { width: 2rem; font-weight: 650; text-align: center }

.findings { grid-area: findings; display: grid; gap: 1rem; outline: none }
.findings p { margin: 0 }

.verdict { --tone: var(--bad); padding: 0.9rem 1rem; border-radius: 12px; background: color-mix(in srgb, var(--tone) 11%, transparent) }
.verdict.passes { --tone: var(--good) }
.verdict h2 { display: flex; align-items: center; gap: 0.5rem; margin-bottom: 0.2rem; color: var(--tone); font-size: 1.25rem }
.verdict button { margin-top: 0.6rem }
.verdict button:not(.primary, :hover) { background: var(--card) }

.work { display: grid; gap: 0.5rem; padding-inline: 0.25rem }
.work ol { display: grid; gap: 0.3rem; margin: 0; padding: 0; list-style: none }
.work li { margin: 0; break-inside: avoid }
.work button { display: grid; justify-content: start; gap: 0; width: 100%; padding: 0.3rem 0.6rem; border-inline-start: 3px solid var(--job); border-radius: 0 var(--radius) var(--radius) 0; background: color-mix(in srgb, var(--job) 7%, transparent); outline-offset: -2px }
.work button:is(:hover, [aria-current="true"]) { background: color-mix(in srgb, var(--job) 18%, transparent) }
.work small { color: var(--muted-foreground) }

/* A long list mustn't push the plan out of sight. */
@media screen {
  .work ol { max-height: 11rem; overflow-y: auto }
}

.introduction { padding-inline: 0.25rem; color: var(--muted-foreground) }
.introduction h2 { color: var(--foreground) }
.introduction ol { display: grid; gap: 0.5rem; margin-block: 0.6rem; padding-inline-start: 1.2rem }

.reports { grid-area: reports }
.reports [role="tabpanel"] { padding-top: 0.9rem }
.reports .link { font-weight: 600 }
.valve-list { display: block; max-width: 34rem; white-space: normal }

@media screen and (max-width: 75rem) {
  .bench { grid-template: "board findings" "settings findings" 1fr "reports reports" / minmax(0, 1fr) 18rem }
  .settings { grid-template-columns: repeat(auto-fit, minmax(15rem, 1fr)) }
}

@media screen and (max-width: 52rem) {
  .app { padding-inline: 0.75rem }
  .bench { grid-template: "board" "findings" "settings" "reports" / minmax(0, 1fr) }
}

@media print {
  .bench { display: block }
  .app :is(.toolbar, .settings, .introduction, .verdict button, .permit button, .lost-plant button) { display: none }
}
