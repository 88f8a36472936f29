button { color: var(--muted-foreground) }
button:hover { background: var(--shade); color: var(--foreground) }

.add { border: 1.5px dashed var(--input); box-shadow: none }
.add:not(:hover) { background: none }

@media print {
  button { display: none }
}
