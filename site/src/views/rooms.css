.rooms { display: grid; grid-template-columns: repeat(auto-fill, minmax(min(9.5rem, 40%), 1fr)); gap: 0.4rem; margin: 0; padding: 0 }
li { display: grid; margin: 0 }

a {
  position: relative;
  display: grid;
  justify-items: center;
  align-content: start;
  padding: 0.4rem;
  border-radius: 16px;
  color: inherit;
  font-size: 0.85rem;
  text-align: center;
  text-decoration: none;
}

a:hover, a[aria-current] { background: #8a543322 }
a :global(svg) { width: 7.2rem }
a :global(.star) { position: absolute; top: 0.2rem; right: 0.9rem; width: 2.2rem; rotate: 12deg }
