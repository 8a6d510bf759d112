.remarks { display: flex; flex-direction: column; gap: 0.375rem; height: 14rem; overflow-y: auto }

.remark {
  display: grid;
  align-self: start;
  max-width: 88%;
  margin: 0;
  padding: 0.3rem 0.625rem 0.375rem;
  border-radius: 0.625rem;
  background: var(--muted);
  line-height: 1.3;
  overflow-wrap: anywhere;
}

.remark.mine { align-self: end; background: var(--chosen) }
.remark small { color: var(--muted-foreground) }

form { display: grid; grid-template-columns: minmax(0, 1fr) auto; align-items: start; gap: 0.5rem }
input { width: 100% }
