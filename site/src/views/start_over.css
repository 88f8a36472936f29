.start-over { display: flex; flex-wrap: wrap; margin-inline-start: auto }

@media print {
  button { display: none }
}
