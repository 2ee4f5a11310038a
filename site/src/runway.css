.headline { display: grid; gap: 0.5rem; color: inherit }
.headline h1 { font-size: clamp(1.7rem, 4vw, 2.5rem); line-height: 1.15; font-weight: 400 }
.headline em { font-style: normal; font-weight: 700; color: var(--primary-text) }
.headline p { font-size: 1.05rem }
.runway-note { max-width: none }
