.strip { display: flex; flex-wrap: wrap; gap: .4rem; }

.strip > div {
  display: grid;
  flex: var(--count) 1 calc(var(--count) * 2.6rem);
  grid-template-columns: repeat(var(--count), minmax(0, 1fr));
  grid-template-rows: auto 1fr;
}

.dodges { --accent: var(--dodge); }
.eraser { --accent: #fff; text-align: center; }
.burns { --accent: var(--burn); text-align: right; }

.caption {
  grid-column: 1 / -1;
  margin-bottom: .2rem;
  color: var(--accent);
  font-size: .7rem;
  letter-spacing: .08em;
  text-transform: uppercase;
}

button { display: grid; gap: 0; place-content: start center; height: auto; padding: .45rem 2px; border-radius: 0; color: #fff; line-height: 1.2; text-align: center; }
button.pale { color: #000; }
button:hover { filter: brightness(1.12); }
button[aria-pressed=true] { z-index: 1; border-radius: .2rem; box-shadow: 0 0 0 2px #120e0d, 0 0 0 4px var(--accent); }
b { font-size: 1rem; }

/* A time that's wider than its swatch has its unit on the next line. */
small { color: inherit; font-size: .68rem; white-space: normal; }
