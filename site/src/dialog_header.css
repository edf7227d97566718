header { display: flex; align-items: center; justify-content: space-between; gap: 8px 14px }
h2 { flex: none }
p { flex: 1 1 auto; margin: 0; color: var(--faint) }
