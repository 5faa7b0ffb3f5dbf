#unsaved { margin: 0; padding: 0.45rem 0.75rem; font-size: 0.85rem; line-height: 1.3; box-shadow: inset 0 0 0 1px var(--orange) }
