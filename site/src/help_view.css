.help {
  display: flex;
  flex-wrap: wrap;
  gap: 0.5rem 2.5rem;
}

.rules { flex: 100 1 20rem; }
.keys { flex: 1 1 13rem; }
p { margin-block: 0 0.75rem; }
li { margin-block: 0.4rem; }
