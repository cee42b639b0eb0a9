.list .needed { color: var(--foreground); font-weight: 600 }

.possible-ends > li > .row { flex: 0 1 auto }
