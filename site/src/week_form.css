.day { display: grid; grid-template-columns: 6.5rem 1fr; padding-block: 0.5rem; border-top: 1px solid var(--border) }
.day > strong { padding-block: 0.4rem; font-weight: 500 }

@media (max-width: 40rem) {
  .day { grid-template-columns: 1fr }
}
