.cameo {
  flex: none;
  width: var(--cameo, 1.6rem);
  height: var(--cameo, 1.6rem);
  border-radius: 50%;
  background: var(--color);
}
