
2387956877 7328 10 2 4483
