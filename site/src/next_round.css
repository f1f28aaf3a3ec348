ul {
  display: grid;
  grid-template-columns: repeat(auto-fit, minmax(min(12rem, 100%), 1fr));
  gap: 1rem;
  padding: 0;
  list-style: none;
}

ul:empty { display: none }
li { display: flex; align-items: center; gap: 0.75rem; overflow-wrap: anywhere }
small { display: block }
select { justify-self: start }
