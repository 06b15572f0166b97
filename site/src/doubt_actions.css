.doubts > button { display: inline-flex; gap: 0.3rem; font-size: 0.875rem }
