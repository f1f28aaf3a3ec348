.chip > :first-child { flex: 0 1 auto; min-width: 0; white-space: normal; overflow-wrap: anywhere }
