.workshop { display: grid; grid-template-columns: 1fr 1fr; padding: 0.3rem; }
.workshop button { justify-content: start; padding-inline: 0.6rem; }
