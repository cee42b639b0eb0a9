.list .needed { color: var(--foreground); font-weight: 600; overflow-wrap: anywhere }
