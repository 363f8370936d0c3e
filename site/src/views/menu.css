.menu { grid-area: menu; display: grid; grid-template-columns: repeat(auto-fit, minmax(9rem, 1fr)); gap: 0.6rem; padding-inline: 0.3rem }
header { display: flex; align-items: center; justify-content: space-between }
h2 { margin: 0; font-size: 1.5rem; font-weight: 800 }
