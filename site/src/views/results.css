.pick { display: inline-block; min-width: 1.5rem; border-radius: 1rem; background: var(--secondary); font-size: 0.75rem; font-weight: 700; line-height: 1.5rem; text-align: center }
.pick[aria-current="true"] { background: var(--primary); color: var(--primary-foreground) }
.score { padding: 0.7rem 1rem; border-radius: 0.6rem; background: var(--selected); font-size: 0.875rem }
.law { white-space: nowrap }
