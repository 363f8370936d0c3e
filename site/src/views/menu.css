.menu { grid-area: menu; display: grid; grid-template-columns: repeat(auto-fit, minmax(9rem, 1fr)); gap: 0.6rem; padding-inline: 0.3rem }
.menu > :first-child { grid-column: 1 / -1 }
header { display: flex; align-items: center; justify-content: space-between }
h2 { margin: 0; font-size: 1.5rem; font-weight: 800 }

/* This keeps all three rows on a small laptop's screen. */
@media (width >= 52rem) and (height < 50rem) {
  .menu { row-gap: 0.4rem }
  .menu button { min-height: 2.1rem }
}
