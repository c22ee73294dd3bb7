.photo-field {
  display: grid;
  justify-items: center;
  gap: .6rem;
  padding: 1rem;
  border: 1px dashed var(--input);
  border-radius: var(--radius);
  text-align: center;
}
.preview { width: min(16rem, 100%); overflow: hidden; border-radius: var(--radius) }
.preview :global(img) { display: block; width: 100% }
