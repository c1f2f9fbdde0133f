dialog.editor {
  width: min(32rem, 100vw - 1.5rem);
  border-top: 4px solid var(--gold);
  background: var(--leaf);

  h2 { font-size: 1.4rem; font-weight: 500; overflow-wrap: anywhere }
  .remove { margin-right: auto; color: var(--cinnabar) }
}

.fields { display: grid; grid-template-columns: repeat(2, minmax(0, 1fr)); gap: 0.75rem }

.weekdays { display: grid; grid-template-columns: repeat(auto-fill, minmax(6.75rem, 1fr)); gap: 0.4rem 0.25rem }

.preview {
  padding: 0.6rem 0.8rem;
  border-radius: var(--radius);
  background: color-mix(in srgb, var(--gold) 16%, transparent);

  p + p { margin-top: 0.3rem }
  .urgent { color: var(--cinnabar); font-weight: 600 }
}

/* On the right, a toast would cover the buttons of the list that raised it. */
.toasts { --toasts-inset: auto auto 1rem 1rem }
