.remedy { justify-content: start; height: auto; padding-block: 7px; text-align: start; white-space: normal }
.remedy + .remedy { margin-top: -4px }
.remedy :global(svg) { flex: none; color: var(--primary-text) }
