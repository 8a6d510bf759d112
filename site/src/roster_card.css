.members { display: grid; gap: 0.625rem; margin: 0; padding: 0; list-style: none }
.members li, .invitation { display: flex; align-items: center; gap: 0.625rem }
.members li > div, .invitation > div { display: grid; flex: 1; min-width: 0; line-height: 1.25 }
.member-name { overflow: hidden; font-weight: 600; text-overflow: ellipsis; white-space: nowrap }

.invitation { flex-wrap: wrap; padding: 0.625rem 0.75rem; border: 1px dashed var(--input); border-radius: var(--radius) }
.invitation > div { flex-basis: auto }
.invitation code { padding: 0; border: 0; background: none; font-size: 1.1rem; letter-spacing: 0.06em }

.leave { align-self: start; justify-self: start; color: var(--muted-foreground) }
