.editor { width: 100%; max-width: 46rem; margin-inline: auto }
.manuscript { width: 100%; min-height: 20rem; max-height: 60vh; padding: 1rem; font: 1.1rem/1.6 var(--font-book) }

@media (width >= 50rem) {
  .editor > footer { position: sticky; bottom: 0; padding-block: 0.75rem; background: var(--background) }
}
