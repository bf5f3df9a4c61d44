
2267971695 7025 28 2 3576
