.verdict { display: grid; gap: 0.4rem }
h3 { display: flex; align-items: center; gap: 0.5rem; margin: 0; font-size: 1.2rem }
p { margin: 0 }
.remedy { font-weight: 600 }
ul { margin: 0; padding: 0; color: var(--muted-foreground); list-style: none }
li { display: flex; gap: 0.5rem; margin: 0 }

.stars { display: inline-flex; color: #8884 }
.earned { color: #e0a010 }
h3 .stars { font-size: 1.6rem }

@media (prefers-reduced-motion: no-preference) {
  h3 .earned { animation: pop 0.45s cubic-bezier(0.3, 1.8, 0.6, 1) backwards }
  h3 .earned:nth-child(2) { animation-delay: 0.15s }
  h3 .earned:nth-child(3) { animation-delay: 0.3s }
}

@keyframes pop { from { scale: 0; rotate: -60deg } }
