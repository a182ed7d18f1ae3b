.later { display: block; font: italic 0.85rem var(--serif); color: inherit }

span {
  padding: 0 0.3em;
  border-radius: 2px;
  font: 700 0.7rem var(--font-sans);
  color: var(--ink);
  background: var(--tint);
}
