.levels { flex: 0 1 30rem; gap: 0; margin: 0 0 0 auto }
.levels :global([role=tab]) { flex: 1; min-width: 0; padding: 0.25rem 0 }
.tile { display: grid; justify-items: center; font-weight: 600; line-height: 1.2 }
.tile small { font-size: 0.7rem }
