figure { position: relative; margin: 0; overflow: hidden; border-radius: 1rem; box-shadow: 0 1rem 3rem #0007 }
figcaption { position: absolute; top: 0.6rem; left: 0.6rem; display: flex; align-items: center; gap: 0.7rem; margin: 0; padding: 0.25rem 0.25rem 0.25rem 0.8rem; border-radius: 0.8rem; background: #000b; color: white; font-weight: 700 }

.nights { display: grid; grid-template-columns: repeat(10, minmax(0, 1fr)); gap: 0.25rem }
.nights button { display: grid; gap: 0.15rem; justify-items: center; padding: 0.2rem 10% 0.45rem; border-radius: 0.6rem; color: #fff6e6; font-weight: 700 }
.nights button:is(:hover:enabled, [aria-pressed="true"]) { background: #fff2 }
.nights svg { width: 100%; height: 0.45rem; border-radius: 1rem; background: #fff3 }
.together { fill: var(--lamp) }
.apart { fill: var(--neon) }
