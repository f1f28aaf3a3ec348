dl { grid-template-columns: repeat(3, minmax(0, 1fr)); column-gap: clamp(0.75rem, 3vw, 2rem) }
dt + dd { font-size: clamp(1.0625rem, 3vw, 1.625rem) }
