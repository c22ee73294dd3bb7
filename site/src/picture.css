.picture {
  position: relative;
  display: grid;
  place-items: center;
  aspect-ratio: var(--picture-shape, 3 / 2);
  overflow: hidden;
  color: oklch(.42 .08 var(--hue));
  background:
    radial-gradient(circle closest-side, var(--halo, #fff9) 72%, transparent 73%),
    oklch(.91 .045 var(--hue));
}

@media (prefers-color-scheme: dark) {
  .picture { --halo: #fff1; color: oklch(.84 .07 var(--hue)); background-color: oklch(.3 .04 var(--hue)) }
}

.picture:has(img) { background: var(--secondary) }
img { position: absolute; inset: 0; width: 100%; height: 100%; object-fit: var(--photo-fit, cover) }
.drawing { width: auto; height: 40%; stroke-width: 1.1 }
.thumbnail { flex: none; width: 3.5rem; aspect-ratio: 1; border-radius: var(--radius) }
.thumbnail .drawing { stroke-width: 1.6 }

.picture-furniture { --hue: 55 }
.picture-kitchen { --hue: 25 }
.picture-kids { --hue: 95 }
.picture-clothes { --hue: 345 }
.picture-books { --hue: 295 }
.picture-electronics { --hue: 250 }
.picture-garden { --hue: 140 }
.picture-sports { --hue: 200 }
.picture-other { --hue: 75 }
