.bees { width: var(--bees-width) }
.unearned { filter: grayscale(1); opacity: 0.3 }
