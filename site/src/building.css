/* It's always dusk here, so these colors are the same in light and dark. */
.scene {
  --wall: #efe2cb;
  --trim: #b5654a;
  position: relative;
  flex: none;
  overflow: hidden;
  background: linear-gradient(#23255c, #4b4486 45%, #b0688a 78%, #f0a176);
  color: #fff;
}

.sea-link {
  position: absolute;
  bottom: 0;
  width: 100%;
  height: 9.5rem;
  fill: none;
  stroke: #2c2a5e;
  stroke-width: 0.7;
  opacity: 0.6;
}

.sea-link .pylon { stroke-width: 3; }
.sea-link rect { fill: #2c2a5e; }

.street {
  position: relative;
  display: grid;
  grid-auto-flow: column;
  grid-auto-columns: max-content;
  align-items: end;
  justify-content: safe center;
  gap: 1.5rem;
  min-height: 9.5rem;
  max-height: 40dvh;
  padding: 1rem 0.75rem 0;
  border-bottom: 0.4rem solid #1d1c3f;
  overflow: auto;
  scrollbar-color: #fff8 transparent;
}

.vacant { align-self: start; }

.parapet {
  width: 6rem;
  height: 1.3rem;
  margin-inline: auto;
  border-radius: 0.7rem 0.7rem 0 0;
  background: var(--trim);
  box-shadow: 1.5rem 0.7rem var(--trim), -1.5rem 0.7rem var(--trim);
  font-size: 0.6875rem;
  font-weight: 700;
  letter-spacing: 0.14em;
  line-height: 1.4rem;
  text-align: center;
}

.facade {
  position: relative;
  padding-top: 0.15rem;
  border-radius: 0.9rem 0.9rem 0 0;
  background: var(--wall);
}

.storey {
  display: flex;
  align-items: center;
  gap: 0.25rem;
  padding: 0.25rem 0.6rem 0.2rem 0;
  border-bottom: 2px solid #cdb794;
}

.floor { width: 1.1rem; color: #6f5a3c; font-size: 0.625rem; text-align: end; padding-inline-end: 0.1rem; }

.home {
  display: grid;
  place-content: center;
  gap: 0;
  min-width: 4.5rem;
  width: auto;
  height: 2.1rem;
  min-height: 0;
  padding: 0 0.2rem;
  border-radius: 0.2rem;
  background: #3a3b63;
  color: #d3d2ea;
  font-size: 0.6875rem;
  line-height: 1.2;
  text-align: center;
  transition: background-color 0.25s, box-shadow 0.25s;
}

.home:hover { filter: brightness(1.1); }
.home[aria-current=true] { outline: 2px solid #b3261e; outline-offset: 1px; }

.lit {
  background: color-mix(in oklab, var(--lamp) var(--glow), #fffbe8);
  box-shadow: inset 0 0 0 1px #c98a1c, 0 0 0.6rem #ffbe3d99;
  color: #402700;
}

.unpriced {
  background: repeating-linear-gradient(135deg, #ffe9b3 0 5px, #ffd477 5px 10px);
  color: #402700;
}

.share { font-weight: 700; font-variant-numeric: tabular-nums; }

.crowded .storey { padding-block: 0.1rem; border-bottom-width: 1px; }
.crowded .home { min-width: 2.8rem; height: 1.2rem; font-size: 0.625rem; }
.crowded .share { display: none; }

@media (max-width: 36rem), (max-height: 42rem) {
  .street { gap: 0.6rem; }
  .home { min-width: 2.7rem; height: 1.5rem; }
  .share { display: none; }
}
