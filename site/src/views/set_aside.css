.set-aside {
  display: grid;
  gap: 0.5rem;
  margin: 0;
  padding: 0;

  & li { display: flex; flex-wrap: wrap; align-items: center; gap: 0.5rem }
  & span { flex: 1 1 18rem }
}
