.talking { animation: talk 0.3s steps(2) infinite }

@keyframes talk { to { transform: scaleY(-0.3) } }
