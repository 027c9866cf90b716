.alert {
  display: grid;
  justify-items: start;
  gap: 0.5rem;

  & p { margin: 0 }
}
