.gallery { display: grid; grid-template-columns: repeat(auto-fill, minmax(15rem, 1fr)); gap: 16px; margin-top: 12px }
h3 { margin: 6px 0 0 }
p { margin: 0; color: var(--faint-ink); font-size: 0.9rem; line-height: 1.3 }

.unseen {
  display: grid;
  place-items: center;
  aspect-ratio: 960 / 440;
  border: 2px dashed var(--rule);
  border-radius: var(--radius);
  color: var(--faint-ink);
  font-size: 2rem;
}
