.track { --ink: var(--theirs); position: relative; height: 1.75rem; border-radius: 4px; background: var(--track) }
.track.mine { --ink: var(--mine) }

.bar { position: absolute; inset-block: 0; border-radius: 4px }
.work { background: color-mix(in srgb, var(--ink) 26%, var(--background)) }
.exception { background: repeating-linear-gradient(135deg, var(--hatching) 0 2px, transparent 2px 7px) }
.shared { background: var(--ink) }
.waiting { inset-block: calc(50% - 1px); border-top: 2px dotted var(--ink); border-radius: 0 }
.gone { background: var(--background); opacity: 0.62; border-radius: 0; pointer-events: none }

.replying { z-index: 1; inset-block: 14%; min-width: 1px; display: grid; place-content: center; container-type: inline-size; background: var(--ink) }
.replying span { color: var(--background); font-size: 0.6875rem; font-weight: 700; line-height: 1 }

@container (width < 1.4rem) {
  .replying span { display: none }
}

.mark { position: absolute; inset-block: 0; width: 2px; margin-left: -1px; background: currentColor; pointer-events: none }
.tick { width: 1px; color: var(--background) }
.now { color: var(--foreground) }
.last_call { color: var(--last-call) }
.deadline { color: var(--deadline) }
.cutoff { color: var(--deadline); background: repeating-linear-gradient(currentColor 0 4px, transparent 4px 7px) }

/* The labels have a corner or a line each, so that they can be read when their marks are close. */
.mark span { position: absolute; bottom: 100%; left: 0; white-space: nowrap; font-size: 0.6875rem; font-weight: 700; line-height: 1.3 }
.now:not(.early) span, .late span { left: auto; right: 0 }
.last_call span, .cutoff span { top: 100%; bottom: auto; background: var(--background) }
.cutoff:has(~ .last_call) { bottom: -0.9rem }

/* A message is an arrow from one lane to the other. */
.question { inset-block: 30% 44%; color: var(--mine) }
.answer { inset-block: 44% 30%; color: var(--theirs) }
.question::after, .answer::after { content: ""; position: absolute; left: -3px; border: 4px solid transparent }
.question::after { top: 100%; border-top: 6px solid currentColor }
.answer::after { bottom: 100%; border-bottom: 6px solid currentColor }

/* A message's label looks like a reply's bar, which also ends where it's sent. */
.question span, .answer span { z-index: 2; padding-inline: 0.25rem; border-radius: 4px; line-height: 1.25rem; color: var(--background) }
.question span { inset: -0.95rem 0 auto auto; background: var(--mine) }
.answer span { inset: auto 0 -0.95rem auto; background: var(--theirs) }
.question.early span, .answer.early span { inset-inline: 0 auto }

/* What has happened is outlined in the text's color, where what's planned is filled with its lane's. */
.mark.recorded { color: var(--foreground) }
.mark.recorded span, .bar.recorded { z-index: 3; border-radius: 1rem; box-shadow: inset 0 0 0 1.5px var(--foreground); color: var(--foreground); background: var(--background) }

.axis { position: relative; height: 1.125rem; font-size: 0.75rem; color: var(--muted-foreground) }
.axis span { position: absolute; white-space: nowrap }

.key { display: flex; gap: 0.375rem; align-items: center }
.swatch { width: 1.5rem; height: 0.875rem; background: none }
.swatch .bar { width: 100% }

@media (max-width: 70rem) {
  .axis span:nth-child(even) { display: none }
}
