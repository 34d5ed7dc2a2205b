.rack { display: grid; justify-items: center; gap: 0.4rem; margin-top: 1rem; }
