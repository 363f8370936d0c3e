/* A card lies over the room, and stretches it if that's the smaller. */
.ending { grid-area: room; position: relative; margin-inline: auto; animation: plop 0.3s steps(4) backwards }
h2, p { margin: 0 }
footer { display: flex; flex-wrap: wrap; gap: 0.6rem; justify-content: center }

/* This one covers only the wall, so that you can watch the chat. */
.cornered {
  align-self: start;
  width: min(30rem, 100%);
  display: flex;
  gap: 1rem;
  align-items: center;
  justify-content: space-between;
  padding: 0.6rem 1.1rem;
  background: #f7d35c;
}

.cornered button { flex: none }

.escaped {
  align-self: center;
  margin-block: 1.25rem;
  width: min(23rem, 92%);
  display: grid;
  gap: 0.8rem;
  justify-items: center;
  padding: 1.5rem;
  text-align: center;
  animation-delay: 0.6s;
}

.escaped :global(.star) { width: 5rem; margin-top: -3.8rem; rotate: -10deg }
.escaped h2 { font-size: 1.5rem }

@keyframes plop { from { opacity: 0; scale: 1 0.3 } 70% { opacity: 1; scale: 0.96 1.06 } }
