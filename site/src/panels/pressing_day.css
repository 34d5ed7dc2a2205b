.pressing-day { display: grid; gap: 0.6rem; text-align: center; }
h2 { margin: 0; outline: none; font-size: 1.8rem; }
p { margin: 0; }
.choices { display: flex; flex-wrap: wrap; justify-content: center; gap: 0.5rem; margin-top: 0.4rem; }
.verdict { display: flex; align-items: center; justify-content: center; gap: 0.5rem; font: 700 1.25rem var(--font-heading); }
