p { font-size: 0.9rem }
.warning { color: #a3164f; font-weight: 700 }
.leavers { display: grid; grid-template-columns: repeat(auto-fill, minmax(4.3rem, 1fr)); gap: 0.5rem 0.3rem; margin: 0; padding: 0 }
li { display: grid; align-content: start; gap: 0.2rem; margin: 0; text-align: center }
li button { display: grid; justify-items: center; gap: 0; height: auto; padding: 0.6rem 0 0.3rem; font-size: 0.7rem }
li button[aria-current] { background: #f7d35c }
li :global(svg) { width: 3.2rem; height: 3.2rem }
small { font-size: 0.7rem }

@media (width < 22.5rem) {
  p { font-size: 0.8rem }
  .leavers { grid-template-columns: repeat(4, 1fr) }
  li button, small { font-size: 0.62rem }
  li :global(svg) { width: 2.6rem; height: 2.6rem }
}
