/* Bottles side by side are equally tall, so a long label leaves a short one at the top, in sight. */
.shelf { display: flex; flex-wrap: wrap; justify-content: center; row-gap: 1.5rem; }

/* Each flagon brings its own length of plank. */
.flagon { position: relative; display: grid; grid-template: auto 1fr / 100%; box-sizing: content-box; width: 13.5rem; padding-inline: 0.7rem; border-bottom: 0.7rem solid #7a5235; }
.neck { display: block; width: 100%; height: auto; margin-bottom: -1px; }
.glass { fill: var(--cider); }
.handle { fill: none; stroke: color-mix(in oklab, var(--cider), black 12%); stroke-width: 10; }
.seal { fill: var(--taste); }
.glint { fill: none; stroke: white; stroke-width: 6; stroke-linecap: round; opacity: 0.35; }

/* It hangs from the neck. */
.customer {
  position: absolute;
  top: 3.1rem;
  left: 50%;
  margin: 0;
  padding: 0.2rem 0.7rem;
  border: 1px solid var(--ink);
  border-radius: 0.3rem;
  background: #fdeec4;
  color: var(--ink);
  font: 700 1rem/1.1 var(--font-heading);
  width: max-content;
  max-width: 12rem;
  translate: -50%;
  rotate: -5deg;
}
.customer small { display: block; color: inherit; font-size: 0.75rem; font-weight: 400; }

.belly {
  padding: 0.1rem 0.7rem 1.1rem;
  border-radius: 0 0 1.6rem 1.6rem;
  background: linear-gradient(var(--cider), color-mix(in oklab, var(--cider), #301400 30%));
}

.label {
  padding: 0.9rem 0.85rem;
  outline: 1px solid var(--taste);
  outline-offset: -5px;
  background: color-mix(in oklab, #fffaea, var(--taste) 4%);
  color: var(--ink);
  font-family: var(--font-heading);
  line-height: 1.25;
  text-align: center;
}
.frame-arch { border-radius: 6rem 6rem 0.3rem 0.3rem; }
.frame-leaf { border-radius: 2.8rem 0.2rem; }
.frame-ticket { border-radius: 0.2rem; outline: 3px double var(--taste); outline-offset: -7px; }
.frame-stitched { border-radius: 1.2rem; outline: 2px dashed var(--taste); outline-offset: -6px; }

.label p { margin: 0; }
.label h3 { margin: 0.3rem 0 0.4rem; color: inherit; font-size: 1.3rem; line-height: 1.05; text-wrap: balance; }
.emblem { display: block; width: 6.5rem; height: 6.5rem; margin-inline: auto; }
.rays { fill: none; stroke: var(--taste); stroke-dasharray: 0.6 1.4; }

.label .taste {
  margin-inline: -0.85rem;
  padding: 0.2rem;
  background: var(--taste);
  color: white;
  font-size: 0.75rem;
  font-weight: 700;
  letter-spacing: 0.18em;
  text-transform: uppercase;
}
.label .tasting-note { margin-block: 0.4rem; font-size: 0.85rem; font-style: italic; }

.lots { margin: 0 0 0.4rem; padding: 0.3rem 0; border-block: 1px solid #d8c8a4; list-style: none; font-size: 0.85rem; }
.lots li { display: flex; flex-wrap: wrap; align-items: center; gap: 0 0.2rem; margin: 0; white-space: nowrap; }
.lots small { margin-inline-start: auto; color: #6d5a45; font-size: 0.75rem; }
.trees { display: grid; grid-template-columns: 1fr 1fr; width: 100%; margin-bottom: 0.15rem; padding-inline-start: 1rem; }
.total { font-size: 0.85rem; font-weight: 700; }
.origin { font-size: 0.8rem; font-variant: small-caps; }
