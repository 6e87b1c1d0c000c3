.day-picker { flex: 100 1 20rem }
.first-visit { display: grid; justify-items: center; gap: 0.75rem; margin: 12dvh auto 0 }
