.welcome { display: grid; gap: 3rem; grid-template-columns: repeat(auto-fit, minmax(min(100%, 20rem), 1fr)); align-content: center; align-items: center; max-width: 60rem; min-height: 100dvh; margin-inline: auto; padding: 2rem 1.25rem }
h1 { font-size: clamp(2rem, 5vw, 2.75rem); line-height: 1.1 }
p { font-size: 1.1rem }
figure { display: flex; gap: 1.25rem; align-items: center; margin: 1rem 0 0 }
figcaption { flex: none; color: inherit; font-size: 1.6rem }
