/* It's always dusk here, so these colors are the same in light and dark. */
.scene {
  --wall: #efe2cb;
  --trim: #b5654a;
  position: relative;
  flex: none;
  overflow: hidden;
  container-type: inline-size;
  background: linear-gradient(#23255c, #4b4486 45%, #b0688a 78%, #f0a176);
  color: #fff;
}

.sea-link {
  position: absolute;
  bottom: 0;
  width: 100%;
  height: 9.5rem;
  fill: none;
  stroke: #2c2a5e;
  stroke-width: 0.7;
  opacity: 0.6;
}

.sea-link .pylon { stroke-width: 3; }
.sea-link rect { fill: #2c2a5e; }

/* The windows shrink until the whole society fits, so that every lit one is in sight. */
.street {
  --bay-width: clamp(0.6rem, (100cqw - 1.5rem - var(--towers) * (1.7rem + 2cqw)) / var(--across), 4.9rem);
  --bay-height: clamp(0.55rem, (40svh - 3rem) / var(--high), min(2.7rem, var(--bay-width) * 0.75));
  position: relative;
  display: grid;
  grid-auto-flow: column;
  grid-auto-columns: max-content;
  align-items: end;
  justify-content: safe center;
  gap: 2cqw;
  min-height: 9.5rem;
  max-height: 40svh;
  padding: 1rem 0.75rem 0;
  border-bottom: 0.4rem solid #1d1c3f;
  overflow: auto;
  scrollbar-color: #fff8 transparent;
}

.vacant { align-self: start; }

.parapet {
  width: 40%;
  min-width: max-content;
  padding-inline: 0.3rem;
  height: 1.3rem;
  margin-inline: auto;
  border-radius: 0.7rem 0.7rem 0 0;
  background: var(--trim);
  box-shadow: 0.8rem 0.7rem var(--trim), -0.8rem 0.7rem var(--trim);
  font-size: 0.6875rem;
  font-weight: 700;
  letter-spacing: 0.14em;
  line-height: 1.4rem;
  text-align: center;
}

.facade {
  position: relative;
  padding-top: 0.15rem;
  border-radius: 0.9rem 0.9rem 0 0;
  background: var(--wall);
}

.storey {
  display: flex;
  align-items: center;
  gap: calc(var(--bay-width) * 0.06);
  height: var(--bay-height);
  padding-inline-end: 0.6rem;
  border-bottom: 1px solid #cdb794;
}

.floor { width: 1.1rem; color: #6f5a3c; font-size: min(0.625rem, var(--bay-height) * 0.8); text-align: end; padding-inline-end: 0.1rem; }

.home {
  display: grid;
  place-content: center;
  gap: 0;
  container: home / size;
  width: calc(var(--bay-width) * 0.94);
  height: calc(var(--bay-height) * 0.78);
  min-width: 0;
  min-height: 0;
  padding: 0;
  white-space: nowrap;
  border-radius: 0.2rem;
  background: #3a3b63;
  color: #d3d2ea;
  font-size: 0.6875rem;
  line-height: 1.2;
  text-align: center;
}

.home:hover { filter: brightness(1.1); }
.home[aria-current=true] { outline: 2px solid #b3261e; outline-offset: 1px; }

.lit {
  background: color-mix(in oklab, var(--lamp) var(--glow), #fffbe8);
  box-shadow: inset 0 0 0 1px #c98a1c, 0 0 0.6rem #ffbe3d99;
  color: #402700;
}

.unpriced {
  background: repeating-linear-gradient(135deg, #ffe9b3 0 5px, #ffd477 5px 10px);
  color: #402700;
}

.share { font-weight: 700; font-variant-numeric: tabular-nums; }

@container home (width < 3.9rem) or (height < 1.6rem) {
  .share { display: none; }
}

@container home (width < 2.3rem) or (height < 0.7rem) {
  .door { display: none; }
}
