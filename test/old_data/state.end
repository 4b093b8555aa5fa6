
3385424506 10206 17 2 4233
