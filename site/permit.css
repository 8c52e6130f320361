.permit { display: grid; gap: 0.75rem; padding: 0.9rem 1rem; border: 1px solid var(--border); border-radius: 12px; background: var(--card) }
.permit header { display: flex; align-items: start; justify-content: space-between }
.permit h3 { margin: 0 0 0.35rem; color: var(--muted-foreground); font-size: 0.8rem }
.permit ul, .permit ol { margin: 0; padding: 0; list-style: none }
.permit li { margin: 0 }
.permit code { font-size: 0.75rem; white-space: nowrap }

.outcome { color: var(--bad); font-weight: 650 }
.outcome.passes { color: var(--good) }
.outcome.waits { color: var(--waiting) }
.outcome.started { color: var(--job) }

.meters { display: grid; grid-template-columns: auto 1fr auto; gap: 0.2rem 0.6rem }
.meters li { display: grid; grid-column: 1 / -1; grid-template-columns: subgrid; align-items: center }
.meters .number { text-align: end }
.meters .short { color: var(--bad) }
.meter { height: 0.45rem; overflow: hidden; border-radius: 1rem; background: color-mix(in srgb, var(--bad) 30%, transparent) }
.meter span { display: block; height: 100%; background: var(--primary); transition: width 0.3s }

.advice { display: flex; align-items: center; justify-content: space-between; gap: 0.6rem; padding: 0.5rem 0.6rem; border-radius: var(--radius); background: color-mix(in srgb, var(--primary) 10%, transparent); font-size: 0.8rem }
.advice button { flex: none; border: 1px solid var(--border); background: var(--card) }

.to-close { display: grid; gap: 0.3rem; counter-reset: valve; font-size: 0.8rem }
.to-close li { display: flex; align-items: center; gap: 0.4rem; counter-increment: valve }
.to-close li::before {
  content: counter(valve);
  flex: 0 0 1.2rem;
  border-radius: 50%;
  background: #ffc933;
  color: #0b1c30;
  font-weight: 700;
  line-height: 1.2rem;
  text-align: center;
}
.to-close .held::before { background: #ff7be9 }
.to-close .badge { flex: none; margin-inline-start: auto; color: var(--job) }

.handover { display: grid; gap: 0.4rem; font-size: 0.8rem }
.clash { font-weight: 650 }

.tags { display: flex; flex-wrap: wrap; gap: 0.25rem }
