.stepper { --gap: 0.25rem; flex-wrap: nowrap }
.stepper select { width: 11.5rem; font-weight: 600 }
