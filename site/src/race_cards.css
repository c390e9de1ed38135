.gaps { font-size: 1.1rem; font-weight: 600; line-height: 1.3 }
