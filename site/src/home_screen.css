.parties {
  display: grid;
  grid-template-columns: repeat(auto-fill, minmax(16rem, 1fr));
  gap: 1rem;
  padding: 0;
  list-style: none;
}

.parties:empty { display: none }
.parties h3 { font-size: 1.25rem; overflow-wrap: anywhere }
