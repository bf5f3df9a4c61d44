
3690820075 6474 19 2 4701
