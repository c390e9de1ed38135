.effort {
  position: absolute;
  inset: auto 0 0.6rem;
  display: grid;
  grid-template-columns: 7.5rem 1fr 7.5rem;
  gap: 0.8rem;
  align-items: center;
  box-sizing: border-box;
  width: min(32rem, 100% - 1.2rem);
  margin-inline: auto;
  padding: 0.35rem 1rem;
  border-radius: 16px;
  background: var(--glass);
  font-variant-numeric: tabular-nums;
  line-height: 1.25;
  pointer-events: none;
}

.effort p { display: grid; white-space: nowrap }
.effort p.lion { text-align: right }
.effort small { color: var(--faint) }
