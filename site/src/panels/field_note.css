/* It has room for its longest text, so that the page doesn't jump as the pointer moves. */
.field-note { box-sizing: content-box; min-height: 2lh; margin: 0; padding: 0.6rem 1rem; font-size: 0.9rem; }

@media (max-width: 40rem) {
  .field-note { min-height: 4lh; padding: 0.4rem 0.6rem; font-size: 0.8rem; line-height: 1.25; }
}
