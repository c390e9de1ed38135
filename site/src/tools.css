.tools { position: absolute; inset: 0.6rem 0.6rem auto auto; display: flex; gap: 0.4rem }

.tools button {
  width: 2.75rem;
  height: 2.75rem;
  border: 0;
  border-radius: 16px;
  background: var(--glass);
  color: var(--cream);
}
