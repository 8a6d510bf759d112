.parties {
  display: grid;
  grid-template-columns: repeat(auto-fill, minmax(16rem, 1fr));
  gap: 1rem;
  padding: 0;
  list-style: none;
}

.parties:empty { display: none }
.parties h3 { font-size: 1.25rem; overflow-wrap: anywhere }

/* The link covers its whole card. */
.parties li { position: relative }
.parties li:hover { border-color: var(--primary) }
.parties a { color: inherit; text-decoration: none }
.parties a::after { content: ""; position: absolute; inset: 0 }
