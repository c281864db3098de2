
2522540021 13346 30 2 5286
