#unsaved ul { margin-block: 0.25rem 0; overflow-wrap: anywhere }
