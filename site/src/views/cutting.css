/* The shadow is on the outer element, since the mask would cut it off the inner one. */
.cutting { height: 100%; filter: drop-shadow(0 0 0.5px #4a3a1a99) drop-shadow(0 2px 2px #4a3a1a44) }

.cloth {
  --tooth: 10px;
  --dye: color-mix(in srgb, var(--thread) 88%, transparent);
  --wash: color-mix(in srgb, var(--thread) 38%, transparent);
  height: 100%;
  forced-color-adjust: none;  /* It's a picture, so it keeps its colors in high contrast. */
  background:
    repeating-conic-gradient(#ffffff38 0 25%, #3a2c1014 0 50%) 0 0 / var(--yarn) var(--yarn),
    var(--pattern),
    #fffdf7;
  mask:
    conic-gradient(from 135deg at top, #000 90deg, transparent 0) top / var(--tooth) 51% repeat-x,
    conic-gradient(from -45deg at bottom, #000 90deg, transparent 0) bottom / var(--tooth) 51% repeat-x;
}

.thread-indigo .cloth {
  --stripes: transparent 0 10px, var(--thread) 0 11px, transparent 0 13px, var(--thread) 0 19px, transparent 0 21px, var(--thread) 0 22px, transparent 0 26px;
  --pattern: repeating-linear-gradient(90deg, var(--stripes));
}

.thread-madder .cloth {
  --stripes: transparent 0 18px, var(--dye) 0 20px, transparent 0 24px;
  --pattern: repeating-linear-gradient(90deg, var(--stripes)), repeating-linear-gradient(var(--stripes));
}

.thread-moss .cloth {
  --stripes: transparent 0 12px, var(--wash) 0 24px;
  --pattern: repeating-linear-gradient(90deg, var(--stripes)), repeating-linear-gradient(var(--stripes));
}

.thread-ochre .cloth { --pattern: repeating-linear-gradient(90deg, transparent 0 18px, var(--wash) 0 36px) }
.thread-plum .cloth { --pattern: repeating-linear-gradient(90deg, transparent 0 7px, var(--dye) 0 9px) }
