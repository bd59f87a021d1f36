.board {
  position: relative;
  display: grid;
  grid-template-columns: repeat(5, minmax(0, 1fr));
  border: 8px solid transparent;
  border-radius: 20px;
  background: radial-gradient(circle at 50% 35%, #1d2c40, var(--felt) 75%) border-box;
  box-shadow: 0 0 0 1px #ffffff1a, 0 20px 50px #0008;
}

@media (max-width: 1060px) {
  .board { border-width: 3px; border-radius: 14px; box-shadow: 0 0 0 1px #ffffff1a }
}
