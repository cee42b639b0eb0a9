.list .needed { color: var(--foreground); font-weight: 600; overflow-wrap: anywhere }

/* The look centers only a row that has a button, which left the badges at uneven heights. */
.possible-ends > li { align-items: center }
.possible-ends > li > .row { flex: 0 1 auto }
