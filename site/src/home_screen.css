.parties {
  display: grid;
  grid-template-columns: repeat(auto-fill, minmax(min(20rem, 100%), 1fr));
  gap: 1.25rem;
  margin-bottom: 1.25rem;
  padding: 0;
  list-style: none;
}

.parties:empty { display: none }
.parties h3 { font-size: 1.25rem; overflow-wrap: anywhere }

/* The link covers its whole card. */
.parties li { position: relative; align-content: space-between; justify-content: stretch; background: var(--night) }
.parties li:hover { border-color: var(--primary) }
.parties a { color: inherit; text-decoration: none }
.parties a::after { content: ""; position: absolute; inset: 0 }
