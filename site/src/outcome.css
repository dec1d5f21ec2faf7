.outcome {
  display: flex;
  align-items: center;
  gap: 6px;
  color: var(--tone);
  font-size: 0.85rem;
  font-weight: 600;
}
