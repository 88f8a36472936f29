.add {
  height: 7rem;
  border: 1.5px dashed var(--input);
  background: none;
  box-shadow: none;
  color: var(--muted-foreground);
  font-size: 1.05rem;
}

.add:hover { background: var(--shade); color: var(--foreground) }
.remove { position: absolute; top: 0.6rem; right: 0.4rem; border-radius: 50%; background: var(--paper); box-shadow: 0 1px 2px #0007; color: var(--muted-foreground) }

@media print {
  button { display: none }
}
