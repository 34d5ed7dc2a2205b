.dialog-foot { position: sticky; bottom: 0; background: var(--paper); box-shadow: 0 2rem var(--paper); }
.covering { box-shadow: 0 2rem var(--paper), 0 -0.6rem 0.6rem -0.5rem rgb(0 0 0 / 0.5); }

/* It takes up no room, so its coming and going can't change whether the dialog scrolls. */
.more-below {
  position: absolute;
  bottom: calc(100% + 0.2rem);
  left: 50%;
  display: flex;
  align-items: center;
  gap: 0.3rem;
  margin: 0;
  padding: 0.15rem 0.8rem;
  border-radius: 1rem;
  background: var(--ink);
  color: #fffcf3;
  font-size: 0.8rem;
  white-space: nowrap;
  translate: -50%;
  pointer-events: none;
}
