.field { display: grid; grid-template-columns: minmax(0, 1fr) auto; align-content: start }

label {
  display: flex;
  align-items: baseline;
  gap: 0;
  border-bottom: 1px dotted var(--rule);
  font-size: 0.95rem;
  font-weight: normal;
  white-space: nowrap;
  cursor: text;
}

.label { margin-inline-end: auto; padding-inline-end: 0.4rem }
.unit { color: var(--muted-foreground); font-size: 0.9rem }

input {
  width: 4rem;
  min-width: 2.1rem;
  max-width: 5.5rem;
  height: 1.8rem;
  min-height: 0;
  margin: 0.15rem 0;
  padding: 0 0.25rem;
  border: 0;
  background: none;
  box-shadow: none;
  color: var(--pen);
  font-size: 1.2rem;
  font-style: italic;
  text-align: end;
}

@supports (field-sizing: content) {
  input { field-sizing: content; width: auto }
}

label:hover input, input:focus { background: #fffdf6 }
label:not(.blank) input:placeholder-shown { font-size: 1rem; padding-inline: 0 0.1rem }
label.blank input { margin-inline: 0.2rem; background: #fbe7a6 }
label input[aria-invalid="true"] { background: var(--destructive-soft); color: var(--destructive) }
p { grid-column: 1 / -1; padding-top: 0.2rem; color: var(--destructive); font-size: 0.85rem }
