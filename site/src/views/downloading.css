.download-all { min-height: 2.75rem; height: auto; margin-bottom: 0.25rem; white-space: normal; }
