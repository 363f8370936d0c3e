h3 { font-size: 1rem; margin: 0 0 0.5rem }
ul { display: grid; grid-template-columns: repeat(5, 1fr); gap: 0.4rem 0.3rem; margin: 0; padding: 0 }
li { display: grid; font-size: 0.72rem; text-align: center; white-space: nowrap; color: var(--faded) }
li.pink { color: var(--pink) }
