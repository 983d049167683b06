@import "stet/look";
@import "./phone.css";

@palette { color: #c2366b }

:root {
  --radius: 12px;
  --night: #171329;
  --lamp: #ffe07a;
  --neon: #ff7ab8;
}

/* The drawing is as wide as it can be without making the page scroll. */
main {
  display: grid;
  grid-template-columns: minmax(0, max(26rem, calc((100dvh - 8.2rem) * 1.266))) 24.5rem;
  gap: 2rem;
  place-content: center;
  align-items: center;
  min-height: 100dvh;
  padding: 1rem 1.5rem;
  background: radial-gradient(120% 90% at 30% 0, #2e2350, var(--night));
}

.stage { display: grid; grid-template-columns: minmax(0, 1fr); gap: 0.6rem }

/* These go in the sky, where they can't cover a dancer. */
.stage .zoomable-buttons { inset: 0.3rem 0.4rem auto auto; scale: 0.8; transform-origin: top right }

.masthead { display: flex; align-items: center; gap: 0.25rem }
h1 { flex: 1; margin: 0; font: 700 clamp(1.05rem, 2.2vw, 1.7rem) / 1.3 Georgia, serif; color: #fff6e6 }
h1 span { padding: 0.05em 0.5em 0.12em; border-radius: 0.8em 0.8em 0.8em 0.15em; background: var(--lamp); color: var(--night); white-space: nowrap }

@media (max-width: 56rem) {
  main { grid-template-columns: minmax(0, 34rem); gap: 0.75rem; padding: 0.5rem }
}
