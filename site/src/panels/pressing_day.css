.pressing-day { display: grid; gap: 0.6rem; text-align: center; }
h2 { margin: 0; outline: none; font-size: 1.8rem; }
p { margin: 0; }

.choices { display: flex; flex-wrap: wrap; justify-content: center; gap: 0.4rem 0.5rem; padding-top: 0.5rem; }
.choices button { max-width: 100%; height: auto; white-space: normal; }
.verdict { display: flex; align-items: center; gap: 0.5rem; padding-inline: 0.5rem; font: 700 1.25rem var(--font-heading); }

.unfilled { display: flex; flex-wrap: wrap; justify-content: center; gap: 0.3rem; margin: 0; padding: 0.5rem 0 0; list-style: none; }
.unfilled li { display: grid; margin: 0; padding: 0.2rem 0.6rem; border: 2px dashed color-mix(in oklab, var(--taste), white 20%); border-radius: 8px; font-size: 0.85rem; line-height: 1.25; }
.unfilled small { font-size: 0.8rem; }
