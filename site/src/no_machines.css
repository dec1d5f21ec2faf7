h2 { font-size: 1.35rem; letter-spacing: -0.01em }
