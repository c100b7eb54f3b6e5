.token {
  display: inline-grid;
  flex: none;
  place-items: center;
  width: 1.4rem;
  height: 1.4rem;
  border-radius: 50%;
  box-shadow: 0 0 0 1.5px var(--panel);
  color: white;
  font-size: 0.75rem;
  font-weight: 700;
  line-height: 1;
}
