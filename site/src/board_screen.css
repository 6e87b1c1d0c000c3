.day-picker { flex: 100 1 20rem }
