#refusal {
  position: absolute;
  z-index: 2;
  inset-inline: 0.75rem;
  width: fit-content;
  margin: 0 auto;
  padding: 0.3rem 0.9rem;
  border-radius: 1rem;
  background: #ffe3e7;
  color: #8a1228;
  font-weight: 600;
  pointer-events: none;
}
