.board {
  position: relative;
  display: grid;
  grid-template-columns: repeat(5, minmax(0, 1fr));
  border: 8px solid transparent;
  border-radius: 20px;
  background: radial-gradient(circle at 50% 35%, #1d2c40, var(--felt) 75%) border-box;
  box-shadow: 0 0 0 1px #ffffff1a, 0 20px 50px #0008;
}

.square {
  position: relative;
  display: block;
  width: 100%;
  padding: 8%;
  border-radius: 14%;
  background: none;
  outline-offset: -3px;
}

.name {
  position: absolute;
  z-index: 1;
  top: 3%;
  left: 3%;
  padding: 1px 3px;
  border-radius: 5px;
  background: var(--felt);
  color: #93a2b9;
  font: 600 clamp(8px, 1.4vmin, 11px)/1.2 var(--font-sans);
}

.vacancy {
  display: grid;
  place-items: center;
  aspect-ratio: 1;
  border-radius: 10%;
  background: #00000026;
  box-shadow: inset 0 0 0 1px #ffffff12;
}
