.comic { display: grid; grid-template-columns: repeat(auto-fit, minmax(12rem, 1fr)); gap: 1.4rem }
figure { margin: 0 }
svg { width: 100%; overflow: visible }
.newcomers svg { max-width: 14rem }
figcaption { color: inherit; font-size: 0.9rem; line-height: 1.35 }
ul { font-size: 0.9rem }
