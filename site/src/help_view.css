.help {
  display: flex;
  gap: 2.5rem;
}

.wide-only { flex: 0 0 13rem; }
p { margin-block: 0 0.75rem; }
li { margin-block: 0.4rem; }
