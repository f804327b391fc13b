.first-container {
  display: flex;
  flex-wrap: wrap;
  align-items: center;
  gap: 1rem 2rem;
  padding: 1.5rem;
  border-radius: calc(var(--radius) * 1.5);
  background: var(--selected);
}
.first-container > div { display: grid; flex: 1 1 16rem; gap: .5rem }
.first-container h2 { margin: 0; font-size: 1.5rem }
.first-container p { margin: 0; font-size: 1.0625rem }

/* This is drawn as the ribbed side of a container. */
.steel-box {
  display: grid;
  place-content: center;
  justify-items: center;
  width: 18rem;
  max-width: 100%;
  aspect-ratio: 2.6;
  border: 6px solid #8a3210;
  border-radius: 3px;
  background: repeating-linear-gradient(90deg, #b8471a 0 9px, #a03c14 9px 12px, #ad4217 12px 17px, #c45222 17px 19px);
  color: white;
  text-decoration: none;
}
.steel-box b { font-size: 1.625rem; letter-spacing: .06em }
.steel-box small { color: inherit; font-weight: 600; letter-spacing: .12em; text-transform: uppercase }
