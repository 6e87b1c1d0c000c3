.stretches { display: grid; grid-template-columns: 1fr auto; gap: 0.5rem 0; align-items: center }
.stretch { grid-column: 1; display: flex; flex-wrap: wrap; gap: 0.375rem; align-items: center }
.stretch input { flex: 1 1 0; min-width: 0; max-width: 9rem }
.off { padding-block: 0.4rem }
.add { grid-area: 1 / 2 }

/* On a phone, the clock icon would hide AM or PM. A tap on the field opens the picker there. */
@media (max-width: 26rem) {
  .stretch input { padding-inline: 0.375rem }
  .stretch input::-webkit-calendar-picker-indicator { display: none }
}
