input { width: 100%; margin-block: 0.75rem 0.4rem }
[role="status"] { min-height: 1lh; color: var(--quiet) }
