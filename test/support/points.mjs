// Every point in these scripts is { x, y }, in pixels of a window that's 1328 by 1000.
export const pixel = (x, y) => ({ x, y })

// The pixel at a point of the pattern. On plain Half turn, Day runs from (0, 0) to (2000, 2000).
export const at = (x, y) => pixel(828 + x / 10, 500 + y / 10)

// A stroke that gives Day a beak on plain Half turn, and so 53.5% of the page.
export const beak = [at(400, 0), at(600, -700), at(1200, 0)]
