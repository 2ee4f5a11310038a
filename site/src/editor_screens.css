.editor { width: 100%; max-width: 46rem; margin-inline: auto }
.manuscript { width: 100%; min-height: 20rem; max-height: 60vh; padding: 1rem; font: 1.1rem/1.6 var(--font-book) }
